..............................*.........................................
..........1111111.......................................................
........11111111111...........22........................................
......111111111111111.........2222......................................
.....111111.....111111.......22222222...................................
....11111..1......11111......2222222222.................................
....111.............111........2222222222...............................
...1111.............1111.........2222222222.............................
...111...............111............222222222...........................
..1111......33333....1111.............222222222.................*.......
..111......3333333....111...............222222222.......................
..111.....333333333...111.................2222222222...................4
..111.....333...333...111...................2222222222................44
..111.....333...333...111.....................2222222222............4444
..111.....333...333...111....................2..22222222...........44444
..1111....333333333..1111..........................2222...........444444
...111.....3333333...111.............................22..........444444.
...1111.....33333...1111........................................444444..
....111.............111.......................................4444444...
....11111.........11111...*..................................444444.....
.....111111.....111111......................................444444......
......111111111111111......................................444444.......
........11111111111.......................................444444........
..........1111111.......................................4444444.........
.......*................................................44444...........
.........................................................444............

4 parts
label  area      x      y  perimeter   tilt  elongation  holes  filled area
    1   197   13.0   12.0        164   74.1        1.00      1          421
    2   116   42.0    9.0         88   24.9        6.58      0          116
    3    60   14.0   13.0         48    0.0        1.00      1           69  inside 1
    4    76   64.1   18.7         62  -40.1        4.78      0           76  at the edge

2 holes
 part  area      x      y  perimeter   tilt  elongation  offset x  offset y  covered
    1   224   13.0   12.0         72  -15.9        1.01      0.01      0.03       60
    3     9   14.0   13.0         12    0.0        1.00      0.00      0.00        0
