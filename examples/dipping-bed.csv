x,y,layer,tonnes,grade
16,2,1,11000,0.7
17,2,1,11000,0.3
18,2,1,11000,1.2
19,2,1,11000,0.5
20,2,1,11000,0.2
14,3,1,11000,1.2
15,3,1,11000,2.8
16,3,1,11000,2.4
17,3,1,11000,2.3
18,3,1,11000,0.7
19,3,1,11000,1.6
20,3,1,11000,0.8
21,3,1,11000,0.5
22,3,1,11000,0.3
13,4,1,11000,0.6
14,4,1,11000,2.8
15,4,1,11000,2.5
16,4,1,11000,2.4
17,4,1,11000,2.4
18,4,1,11000,0.6
19,4,1,11000,0.9
20,4,1,11000,1.9
21,4,1,11000,2.2
22,4,1,11000,2.6
12,5,1,11000,2.6
13,5,1,11000,0.3
14,5,1,11000,1.8
15,5,1,11000,2.0
16,5,1,11000,1.5
17,5,1,11000,0.5
18,5,1,11000,1.4
19,5,1,11000,0.3
20,5,1,11000,2.8
21,5,1,11000,2.6
22,5,1,11000,1.6
11,6,1,11000,0.9
12,6,1,11000,2.7
13,6,1,11000,1.7
14,6,1,11000,2.6
15,6,1,11000,2.5
16,6,1,11000,1.5
17,6,1,11000,1.2
18,6,1,11000,1.8
19,6,1,11000,1.3
20,6,1,11000,0.5
21,6,1,11000,0.9
22,6,1,11000,2.4
11,7,1,11000,0.1
12,7,1,11000,0.1
13,7,1,11000,1.9
14,7,1,11000,0.8
15,7,1,11000,1.6
16,7,1,11000,1.4
17,7,1,11000,1.0
18,7,1,11000,3.0
19,7,1,11000,0.6
20,7,1,11000,1.2
21,7,1,11000,0.6
22,7,1,11000,1.9
11,8,1,11000,0.8
12,8,1,11000,1.1
13,8,1,11000,2.2
14,8,1,11000,1.0
15,8,1,11000,1.7
16,8,1,11000,2.7
17,8,1,11000,0.3
18,8,1,11000,0.2
19,8,1,11000,0.7
20,8,1,11000,2.3
21,8,1,11000,1.8
22,8,1,11000,0.7
12,9,1,11000,1.0
13,9,1,11000,0.5
14,9,1,11000,1.4
15,9,1,11000,0.1
16,9,1,11000,2.1
17,9,1,11000,2.7
18,9,1,11000,2.9
19,9,1,11000,2.2
20,9,1,11000,2.9
21,9,1,11000,0.1
22,9,1,11000,0.9
13,10,1,11000,2.9
14,10,1,11000,2.3
15,10,1,11000,1.2
16,10,1,11000,2.8
17,10,1,11000,1.9
18,10,1,11000,2.5
19,10,1,11000,0.9
20,10,1,11000,0.6
21,10,1,11000,1.3
22,10,1,11000,0.4
14,11,1,11000,1.1
15,11,1,11000,2.9
16,11,1,11000,1.0
17,11,1,11000,0.0
18,11,1,11000,0.1
19,11,1,11000,0.5
20,11,1,11000,2.4
21,11,1,11000,1.1
22,11,1,11000,0.9
16,12,1,11000,0.3
17,12,1,11000,2.9
18,12,1,11000,1.3
19,12,1,11000,0.6
20,12,1,11000,0.2
1,1,2,11000,0.2
2,1,2,11000,0.5
3,1,2,11000,2.0
4,1,2,11000,0.4
5,1,2,11000,0.1
6,1,2,11000,1.5
7,1,2,11000,0.7
8,1,2,11000,3.0
9,1,2,11000,0.4
10,1,2,11000,1.6
11,1,2,11000,2.3
12,1,2,11000,1.2
13,1,2,11000,3.0
14,1,2,11000,1.4
15,1,2,11000,0.7
16,1,2,11000,1.2
17,1,2,11000,0.1
18,1,2,11000,1.3
19,1,2,11000,0.7
20,1,2,11000,2.7
21,1,2,11000,2.5
22,1,2,11000,1.5
1,2,2,11000,0.1
2,2,2,11000,0.8
3,2,2,11000,0.7
4,2,2,11000,0.6
5,2,2,11000,0.7
6,2,2,11000,2.6
7,2,2,11000,0.4
8,2,2,11000,0.2
9,2,2,11000,2.8
10,2,2,11000,1.7
11,2,2,11000,3.0
12,2,2,11000,1.2
13,2,2,11000,2.7
14,2,2,11000,2.0
15,2,2,11000,2.4
16,2,2,11000,2.2
17,2,2,11000,1.5
18,2,2,11000,0.3
19,2,2,11000,0.6
20,2,2,11000,2.6
21,2,2,11000,2.7
22,2,2,11000,2.8
1,3,2,11000,1.0
2,3,2,11000,2.0
3,3,2,11000,2.4
4,3,2,11000,1.9
5,3,2,11000,2.4
6,3,2,11000,1.6
7,3,2,11000,2.0
8,3,2,11000,2.1
9,3,2,11000,0.8
10,3,2,11000,2.8
11,3,2,11000,2.9
12,3,2,11000,0.2
13,3,2,11000,2.9
14,3,2,11000,2.9
15,3,2,11000,2.0
16,3,2,11000,0.1
17,3,2,11000,2.7
18,3,2,11000,0.4
19,3,2,11000,2.9
20,3,2,11000,2.0
21,3,2,11000,0.2
22,3,2,11000,0.5
1,4,2,11000,1.9
2,4,2,11000,1.7
3,4,2,11000,2.2
4,4,2,11000,2.8
5,4,2,11000,0.7
6,4,2,11000,0.0
7,4,2,11000,2.8
8,4,2,11000,0.0
9,4,2,11000,2.6
10,4,2,11000,0.3
11,4,2,11000,2.4
12,4,2,11000,2.3
13,4,2,11000,2.6
14,4,2,11000,1.7
15,4,2,11000,2.6
16,4,2,11000,0.6
17,4,2,11000,2.0
18,4,2,11000,1.0
19,4,2,11000,2.7
20,4,2,11000,2.3
21,4,2,11000,1.4
22,4,2,11000,1.6
1,5,2,11000,0.1
2,5,2,11000,0.1
3,5,2,11000,1.8
4,5,2,11000,1.5
5,5,2,11000,2.6
6,5,2,11000,1.8
7,5,2,11000,0.4
8,5,2,11000,1.1
9,5,2,11000,2.3
10,5,2,11000,1.6
11,5,2,11000,0.0
12,5,2,11000,2.5
13,5,2,11000,2.5
14,5,2,11000,0.3
15,5,2,11000,1.6
16,5,2,11000,1.1
17,5,2,11000,2.4
18,5,2,11000,0.9
19,5,2,11000,0.7
20,5,2,11000,1.5
21,5,2,11000,2.9
22,5,2,11000,0.3
1,6,2,11000,0.3
2,6,2,11000,1.9
3,6,2,11000,2.7
4,6,2,11000,1.5
5,6,2,11000,1.3
6,6,2,11000,2.6
7,6,2,11000,2.3
8,6,2,11000,0.2
9,6,2,11000,2.6
10,6,2,11000,0.6
11,6,2,11000,0.9
12,6,2,11000,2.5
13,6,2,11000,1.3
14,6,2,11000,2.4
15,6,2,11000,0.5
16,6,2,11000,2.6
17,6,2,11000,0.5
18,6,2,11000,0.4
19,6,2,11000,1.5
20,6,2,11000,1.0
21,6,2,11000,1.6
22,6,2,11000,2.7
1,7,2,11000,2.1
2,7,2,11000,0.0
3,7,2,11000,0.9
4,7,2,11000,1.6
5,7,2,11000,1.5
6,7,2,11000,2.1
7,7,2,11000,1.5
8,7,2,11000,0.2
9,7,2,11000,0.7
10,7,2,11000,2.5
11,7,2,11000,1.1
12,7,2,11000,2.3
13,7,2,11000,3.0
14,7,2,11000,1.9
15,7,2,11000,2.0
16,7,2,11000,1.8
17,7,2,11000,0.9
18,7,2,11000,2.7
19,7,2,11000,1.4
20,7,2,11000,2.7
21,7,2,11000,0.9
22,7,2,11000,2.6
1,8,2,11000,2.4
2,8,2,11000,1.8
3,8,2,11000,1.3
4,8,2,11000,0.4
5,8,2,11000,2.3
6,8,2,11000,1.1
7,8,2,11000,2.0
8,8,2,11000,0.4
9,8,2,11000,0.2
10,8,2,11000,0.4
11,8,2,11000,2.4
12,8,2,11000,0.5
13,8,2,11000,2.7
14,8,2,11000,1.1
15,8,2,11000,1.7
16,8,2,11000,1.1
17,8,2,11000,1.9
18,8,2,11000,0.3
19,8,2,11000,1.2
20,8,2,11000,2.8
21,8,2,11000,0.5
22,8,2,11000,2.0
1,9,2,11000,1.0
2,9,2,11000,0.9
3,9,2,11000,0.1
4,9,2,11000,0.1
5,9,2,11000,2.8
6,9,2,11000,2.5
7,9,2,11000,2.4
8,9,2,11000,2.4
9,9,2,11000,2.9
10,9,2,11000,0.5
11,9,2,11000,1.8
12,9,2,11000,1.5
13,9,2,11000,1.7
14,9,2,11000,2.8
15,9,2,11000,2.3
16,9,2,11000,2.9
17,9,2,11000,0.4
18,9,2,11000,2.0
19,9,2,11000,2.0
20,9,2,11000,2.2
21,9,2,11000,1.9
22,9,2,11000,2.5
1,10,2,11000,0.9
2,10,2,11000,2.8
3,10,2,11000,1.2
4,10,2,11000,1.8
5,10,2,11000,2.7
6,10,2,11000,2.1
7,10,2,11000,0.9
8,10,2,11000,0.7
9,10,2,11000,1.0
10,10,2,11000,1.9
11,10,2,11000,3.0
12,10,2,11000,2.7
13,10,2,11000,1.2
14,10,2,11000,1.2
15,10,2,11000,2.5
16,10,2,11000,0.9
17,10,2,11000,1.2
18,10,2,11000,0.0
19,10,2,11000,0.6
20,10,2,11000,1.6
21,10,2,11000,2.1
22,10,2,11000,1.8
1,11,2,11000,1.1
2,11,2,11000,2.9
3,11,2,11000,1.9
4,11,2,11000,0.5
5,11,2,11000,0.2
6,11,2,11000,2.9
7,11,2,11000,3.0
8,11,2,11000,2.8
9,11,2,11000,1.8
10,11,2,11000,0.9
11,11,2,11000,0.3
12,11,2,11000,0.8
13,11,2,11000,0.7
14,11,2,11000,2.8
15,11,2,11000,2.7
16,11,2,11000,2.3
17,11,2,11000,0.4
18,11,2,11000,0.7
19,11,2,11000,0.9
20,11,2,11000,2.8
21,11,2,11000,0.5
22,11,2,11000,2.4
1,12,2,11000,2.0
2,12,2,11000,1.6
3,12,2,11000,2.9
4,12,2,11000,0.8
5,12,2,11000,1.6
6,12,2,11000,0.5
7,12,2,11000,0.3
8,12,2,11000,0.1
9,12,2,11000,0.9
10,12,2,11000,0.4
11,12,2,11000,0.2
12,12,2,11000,3.0
13,12,2,11000,0.9
14,12,2,11000,2.7
15,12,2,11000,2.1
16,12,2,11000,2.2
17,12,2,11000,2.0
18,12,2,11000,2.9
19,12,2,11000,2.6
20,12,2,11000,2.2
21,12,2,11000,1.7
22,12,2,11000,2.1
1,1,3,12000,26.1
2,1,3,12000,23.2
3,1,3,12000,24.5
4,1,3,12000,25.6
5,1,3,12000,26.9
6,1,3,11000,0.2
7,1,3,11000,0.5
8,1,3,11000,2.6
9,1,3,11000,0.8
10,1,3,11000,1.2
11,1,3,11000,2.0
12,1,3,11000,2.6
13,1,3,11000,1.0
14,1,3,11000,1.2
15,1,3,11000,1.3
16,1,3,11000,0.1
17,1,3,11000,2.6
18,1,3,11000,0.1
19,1,3,11000,2.9
20,1,3,11000,0.5
21,1,3,11000,0.5
22,1,3,11000,2.5
1,2,3,12000,24.3
2,2,3,12000,27.1
3,2,3,12000,24.3
4,2,3,12000,22.9
5,2,3,11000,2.2
6,2,3,11000,0.6
7,2,3,11000,2.5
8,2,3,11000,3.0
9,2,3,11000,2.1
10,2,3,11000,2.8
11,2,3,11000,2.8
12,2,3,11000,1.1
13,2,3,11000,2.5
14,2,3,11000,2.5
15,2,3,11000,1.8
16,2,3,11000,0.3
17,2,3,11000,1.9
18,2,3,11000,2.7
19,2,3,11000,0.9
20,2,3,11000,1.9
21,2,3,11000,2.7
22,2,3,11000,1.8
1,3,3,12000,25.7
2,3,3,12000,29.7
3,3,3,12000,26.8
4,3,3,12000,25.4
5,3,3,11000,2.0
6,3,3,11000,0.9
7,3,3,11000,2.7
8,3,3,11000,1.9
9,3,3,11000,1.0
10,3,3,11000,2.5
11,3,3,11000,2.7
12,3,3,11000,2.7
13,3,3,11000,2.6
14,3,3,11000,2.0
15,3,3,11000,2.1
16,3,3,11000,1.8
17,3,3,11000,1.6
18,3,3,11000,3.0
19,3,3,11000,1.1
20,3,3,11000,0.2
21,3,3,11000,2.1
22,3,3,11000,1.5
1,4,3,12000,31.6
2,4,3,12000,23.1
3,4,3,12000,25.0
4,4,3,12000,25.6
5,4,3,11000,0.2
6,4,3,11000,2.3
7,4,3,11000,2.7
8,4,3,11000,2.1
9,4,3,11000,0.4
10,4,3,11000,2.9
11,4,3,11000,2.5
12,4,3,11000,1.5
13,4,3,11000,0.0
14,4,3,11000,2.5
15,4,3,11000,1.9
16,4,3,11000,1.9
17,4,3,11000,0.1
18,4,3,11000,2.2
19,4,3,11000,0.1
20,4,3,11000,1.4
21,4,3,11000,0.4
22,4,3,11000,1.1
1,5,3,12000,28.3
2,5,3,12000,29.5
3,5,3,12000,23.3
4,5,3,11000,2.4
5,5,3,11000,0.9
6,5,3,11000,1.2
7,5,3,11000,1.8
8,5,3,11000,0.1
9,5,3,11000,1.2
10,5,3,11000,2.9
11,5,3,11000,2.3
12,5,3,11000,2.6
13,5,3,11000,0.9
14,5,3,11000,2.1
15,5,3,11000,2.4
16,5,3,11000,2.1
17,5,3,11000,1.3
18,5,3,11000,0.5
19,5,3,11000,0.1
20,5,3,11000,2.7
21,5,3,11000,2.8
22,5,3,11000,0.8
1,6,3,12000,26.7
2,6,3,12000,23.7
3,6,3,12000,22.6
4,6,3,11000,1.0
5,6,3,11000,1.9
6,6,3,11000,0.8
7,6,3,11000,1.5
8,6,3,11000,0.1
9,6,3,11000,0.8
10,6,3,11000,0.9
11,6,3,11000,2.7
12,6,3,11000,0.4
13,6,3,11000,2.3
14,6,3,11000,0.3
15,6,3,11000,3.0
16,6,3,11000,0.5
17,6,3,11000,0.3
18,6,3,11000,0.6
19,6,3,11000,2.8
20,6,3,11000,2.0
21,6,3,11000,2.7
22,6,3,11000,1.5
1,7,3,12000,23.2
2,7,3,12000,28.0
3,7,3,12000,27.4
4,7,3,11000,1.4
5,7,3,11000,3.0
6,7,3,11000,0.5
7,7,3,11000,0.7
8,7,3,11000,2.5
9,7,3,11000,0.3
10,7,3,11000,2.9
11,7,3,11000,0.9
12,7,3,11000,1.7
13,7,3,11000,2.0
14,7,3,11000,2.7
15,7,3,11000,0.2
16,7,3,11000,2.5
17,7,3,11000,0.5
18,7,3,11000,2.2
19,7,3,11000,0.1
20,7,3,11000,2.3
21,7,3,11000,0.5
22,7,3,11000,0.6
1,8,3,12000,28.8
2,8,3,12000,26.8
3,8,3,11000,1.0
4,8,3,11000,2.9
5,8,3,11000,1.8
6,8,3,11000,1.1
7,8,3,11000,3.0
8,8,3,11000,0.5
9,8,3,11000,0.6
10,8,3,11000,2.9
11,8,3,11000,2.9
12,8,3,11000,2.1
13,8,3,11000,2.9
14,8,3,11000,0.2
15,8,3,11000,2.7
16,8,3,11000,2.1
17,8,3,11000,2.0
18,8,3,11000,2.5
19,8,3,11000,0.3
20,8,3,11000,0.6
21,8,3,11000,0.4
22,8,3,11000,1.4
1,9,3,12000,23.7
2,9,3,12000,25.4
3,9,3,11000,1.1
4,9,3,11000,2.2
5,9,3,11000,2.5
6,9,3,11000,2.3
7,9,3,11000,0.1
8,9,3,11000,0.5
9,9,3,11000,0.7
10,9,3,11000,0.7
11,9,3,11000,1.7
12,9,3,11000,0.6
13,9,3,11000,1.9
14,9,3,11000,1.0
15,9,3,11000,1.1
16,9,3,11000,2.1
17,9,3,11000,2.8
18,9,3,11000,0.6
19,9,3,11000,1.0
20,9,3,11000,2.9
21,9,3,11000,0.6
22,9,3,11000,0.1
1,10,3,12000,28.3
2,10,3,12000,30.7
3,10,3,11000,2.2
4,10,3,11000,2.8
5,10,3,11000,1.5
6,10,3,11000,0.1
7,10,3,11000,0.9
8,10,3,11000,2.2
9,10,3,11000,1.2
10,10,3,11000,0.4
11,10,3,11000,1.1
12,10,3,11000,1.4
13,10,3,11000,1.1
14,10,3,11000,1.3
15,10,3,11000,0.4
16,10,3,11000,0.1
17,10,3,11000,2.4
18,10,3,11000,2.2
19,10,3,11000,1.3
20,10,3,11000,0.3
21,10,3,11000,0.9
22,10,3,11000,1.7
1,11,3,12000,28.9
2,11,3,11000,2.9
3,11,3,11000,1.6
4,11,3,11000,0.5
5,11,3,11000,1.8
6,11,3,11000,1.8
7,11,3,11000,1.8
8,11,3,11000,2.2
9,11,3,11000,0.1
10,11,3,11000,1.3
11,11,3,11000,2.4
12,11,3,11000,0.4
13,11,3,11000,0.1
14,11,3,11000,0.5
15,11,3,11000,0.9
16,11,3,11000,1.3
17,11,3,11000,0.9
18,11,3,11000,1.9
19,11,3,11000,0.5
20,11,3,11000,1.0
21,11,3,11000,2.0
22,11,3,11000,1.6
1,12,3,12000,24.9
2,12,3,11000,2.9
3,12,3,11000,2.8
4,12,3,11000,0.8
5,12,3,11000,1.0
6,12,3,11000,1.6
7,12,3,11000,1.6
8,12,3,11000,1.1
9,12,3,11000,2.6
10,12,3,11000,0.6
11,12,3,11000,1.4
12,12,3,11000,0.4
13,12,3,11000,2.6
14,12,3,11000,1.8
15,12,3,11000,3.0
16,12,3,11000,0.4
17,12,3,11000,2.1
18,12,3,11000,1.8
19,12,3,11000,0.2
20,12,3,11000,2.5
21,12,3,11000,2.6
22,12,3,11000,0.2
1,1,4,11000,2.8
2,1,4,11000,2.4
3,1,4,11000,1.8
4,1,4,11000,1.6
5,1,4,11000,0.8
6,1,4,12000,27.6
7,1,4,12000,25.6
8,1,4,12000,25.3
9,1,4,12000,22.6
10,1,4,12000,21.5
11,1,4,11000,2.1
12,1,4,11000,2.9
13,1,4,11000,2.7
14,1,4,11000,0.9
15,1,4,11000,1.3
16,1,4,11000,0.0
17,1,4,11000,1.6
18,1,4,11000,2.6
19,1,4,11000,2.5
20,1,4,11000,0.2
21,1,4,11000,1.3
22,1,4,11000,0.2
1,2,4,11000,1.3
2,2,4,11000,2.7
3,2,4,11000,0.9
4,2,4,11000,2.5
5,2,4,12000,25.6
6,2,4,12000,29.3
7,2,4,12000,23.3
8,2,4,12000,25.9
9,2,4,12000,29.2
10,2,4,12000,31.5
11,2,4,11000,0.0
12,2,4,11000,0.0
13,2,4,11000,0.9
14,2,4,11000,1.6
15,2,4,11000,1.3
16,2,4,11000,0.3
17,2,4,11000,1.9
18,2,4,11000,2.0
19,2,4,11000,1.9
20,2,4,11000,1.5
21,2,4,11000,1.6
22,2,4,11000,2.1
1,3,4,11000,0.2
2,3,4,11000,1.3
3,3,4,11000,0.4
4,3,4,12000,21.4
5,3,4,12000,28.6
6,3,4,12000,27.5
7,3,4,12000,23.5
8,3,4,12000,26.2
9,3,4,12000,23.3
10,3,4,12000,26.8
11,3,4,11000,0.4
12,3,4,11000,1.9
13,3,4,11000,0.2
14,3,4,11000,2.9
15,3,4,11000,0.5
16,3,4,11000,2.3
17,3,4,11000,1.6
18,3,4,11000,1.3
19,3,4,11000,0.9
20,3,4,11000,1.1
21,3,4,11000,2.3
22,3,4,11000,1.6
1,4,4,11000,1.6
2,4,4,11000,0.7
3,4,4,11000,1.9
4,4,4,12000,27.0
5,4,4,12000,27.8
6,4,4,12000,23.1
7,4,4,12000,22.0
8,4,4,12000,21.4
9,4,4,12000,22.3
10,4,4,11000,0.6
11,4,4,11000,2.9
12,4,4,11000,2.1
13,4,4,11000,2.2
14,4,4,11000,2.9
15,4,4,11000,1.4
16,4,4,11000,1.0
17,4,4,11000,0.9
18,4,4,11000,0.9
19,4,4,11000,0.9
20,4,4,11000,0.9
21,4,4,11000,0.6
22,4,4,11000,1.5
1,5,4,11000,0.9
2,5,4,11000,1.1
3,5,4,11000,2.0
4,5,4,12000,23.6
5,5,4,12000,29.8
6,5,4,12000,25.6
7,5,4,12000,22.4
8,5,4,12000,25.0
9,5,4,12000,22.5
10,5,4,11000,0.3
11,5,4,11000,3.0
12,5,4,11000,0.1
13,5,4,11000,0.0
14,5,4,11000,2.6
15,5,4,11000,0.0
16,5,4,11000,2.0
17,5,4,11000,1.7
18,5,4,11000,0.7
19,5,4,11000,0.7
20,5,4,11000,2.9
21,5,4,11000,1.2
22,5,4,11000,0.7
1,6,4,11000,1.3
2,6,4,11000,2.2
3,6,4,11000,0.9
4,6,4,12000,29.3
5,6,4,12000,27.6
6,6,4,12000,25.6
7,6,4,12000,25.0
8,6,4,12000,32.1
9,6,4,12000,24.1
10,6,4,11000,1.3
11,6,4,11000,2.2
12,6,4,11000,1.7
13,6,4,11000,2.9
14,6,4,11000,1.0
15,6,4,11000,1.0
16,6,4,11000,2.0
17,6,4,11000,0.0
18,6,4,11000,1.1
19,6,4,11000,2.3
20,6,4,11000,1.7
21,6,4,11000,1.5
22,6,4,11000,2.8
1,7,4,11000,1.3
2,7,4,11000,2.2
3,7,4,11000,1.2
4,7,4,12000,27.7
5,7,4,12000,26.5
6,7,4,12000,25.0
7,7,4,12000,25.1
8,7,4,12000,23.9
9,7,4,11000,1.4
10,7,4,11000,2.2
11,7,4,11000,2.3
12,7,4,11000,2.7
13,7,4,11000,1.0
14,7,4,11000,2.0
15,7,4,11000,2.7
16,7,4,11000,1.2
17,7,4,11000,2.7
18,7,4,11000,0.3
19,7,4,11000,2.8
20,7,4,11000,2.6
21,7,4,11000,2.9
22,7,4,11000,2.5
1,8,4,11000,2.1
2,8,4,11000,1.3
3,8,4,12000,27.2
4,8,4,12000,24.6
5,8,4,12000,20.2
6,8,4,12000,21.8
7,8,4,12000,23.0
8,8,4,12000,26.0
9,8,4,11000,1.0
10,8,4,11000,0.1
11,8,4,11000,2.6
12,8,4,11000,1.9
13,8,4,11000,2.0
14,8,4,11000,0.7
15,8,4,11000,0.6
16,8,4,11000,1.4
17,8,4,11000,2.6
18,8,4,11000,1.1
19,8,4,11000,1.3
20,8,4,11000,1.3
21,8,4,11000,2.5
22,8,4,11000,0.4
1,9,4,11000,2.6
2,9,4,11000,0.0
3,9,4,12000,25.0
4,9,4,12000,24.3
5,9,4,12000,21.2
6,9,4,12000,20.9
7,9,4,12000,25.3
8,9,4,12000,23.9
9,9,4,11000,1.1
10,9,4,11000,0.8
11,9,4,11000,2.2
12,9,4,11000,1.7
13,9,4,11000,2.0
14,9,4,11000,2.9
15,9,4,11000,2.3
16,9,4,11000,2.4
17,9,4,11000,2.9
18,9,4,11000,2.8
19,9,4,11000,2.2
20,9,4,11000,1.0
21,9,4,11000,1.5
22,9,4,11000,2.3
1,10,4,11000,2.4
2,10,4,11000,2.7
3,10,4,12000,27.3
4,10,4,12000,25.4
5,10,4,12000,21.5
6,10,4,12000,24.8
7,10,4,12000,28.0
8,10,4,11000,0.6
9,10,4,11000,1.9
10,10,4,11000,0.5
11,10,4,11000,0.1
12,10,4,11000,2.9
13,10,4,11000,2.6
14,10,4,11000,0.9
15,10,4,11000,0.1
16,10,4,11000,2.5
17,10,4,11000,2.3
18,10,4,11000,0.5
19,10,4,11000,2.5
20,10,4,11000,2.5
21,10,4,11000,1.7
22,10,4,11000,0.8
1,11,4,11000,0.2
2,11,4,12000,28.8
3,11,4,12000,27.0
4,11,4,12000,25.0
5,11,4,12000,21.7
6,11,4,12000,25.6
7,11,4,12000,29.0
8,11,4,11000,0.2
9,11,4,11000,1.8
10,11,4,11000,0.5
11,11,4,11000,0.0
12,11,4,11000,0.6
13,11,4,11000,2.4
14,11,4,11000,0.7
15,11,4,11000,0.0
16,11,4,11000,1.4
17,11,4,11000,1.0
18,11,4,11000,1.7
19,11,4,11000,1.7
20,11,4,11000,2.1
21,11,4,11000,2.7
22,11,4,11000,1.0
1,12,4,11000,1.9
2,12,4,12000,27.7
3,12,4,12000,27.2
4,12,4,12000,29.7
5,12,4,12000,28.1
6,12,4,12000,22.8
7,12,4,11000,2.6
8,12,4,11000,1.2
9,12,4,11000,0.6
10,12,4,11000,0.7
11,12,4,11000,1.5
12,12,4,11000,1.2
13,12,4,11000,0.2
14,12,4,11000,2.6
15,12,4,11000,1.9
16,12,4,11000,2.6
17,12,4,11000,2.5
18,12,4,11000,2.2
19,12,4,11000,2.5
20,12,4,11000,2.1
21,12,4,11000,1.3
22,12,4,11000,2.5
1,1,5,11000,2.8
2,1,5,11000,0.3
3,1,5,11000,0.4
4,1,5,11000,0.5
5,1,5,11000,1.4
6,1,5,11000,2.6
7,1,5,11000,1.6
8,1,5,11000,2.6
9,1,5,11000,1.1
10,1,5,11000,1.7
11,1,5,12000,26.5
12,1,5,12000,22.9
13,1,5,12000,26.0
14,1,5,12000,22.1
15,1,5,12000,22.1
16,1,5,12000,18.8
17,1,5,11000,2.6
18,1,5,11000,0.9
19,1,5,11000,2.8
20,1,5,11000,2.4
21,1,5,11000,0.5
22,1,5,11000,2.3
1,2,5,11000,2.8
2,2,5,11000,2.9
3,2,5,11000,2.1
4,2,5,11000,1.2
5,2,5,11000,1.6
6,2,5,11000,2.0
7,2,5,11000,1.8
8,2,5,11000,0.6
9,2,5,11000,2.7
10,2,5,11000,1.6
11,2,5,12000,25.1
12,2,5,12000,24.7
13,2,5,12000,23.4
14,2,5,12000,24.5
15,2,5,12000,23.1
16,2,5,12000,24.0
17,2,5,11000,0.8
18,2,5,11000,2.5
19,2,5,11000,2.3
20,2,5,11000,0.6
21,2,5,11000,2.4
22,2,5,11000,1.7
1,3,5,11000,0.8
2,3,5,11000,2.7
3,3,5,11000,0.0
4,3,5,11000,1.2
5,3,5,12000,27.0
6,3,5,12000,23.7
7,3,5,12000,23.7
8,3,5,12000,19.0
9,3,5,12000,24.1
10,3,5,12000,21.3
11,3,5,12000,26.4
12,3,5,12000,25.3
13,3,5,12000,28.8
14,3,5,12000,23.6
15,3,5,12000,21.4
16,3,5,11000,2.3
17,3,5,11000,1.0
18,3,5,11000,0.1
19,3,5,11000,0.6
20,3,5,11000,2.2
21,3,5,11000,1.4
22,3,5,11000,1.6
1,4,5,11000,0.4
2,4,5,11000,0.5
3,4,5,11000,1.1
4,4,5,11000,1.5
5,4,5,12000,26.4
6,4,5,12000,22.4
7,4,5,12000,21.9
8,4,5,12000,29.1
9,4,5,12000,22.3
10,4,5,12000,19.6
11,4,5,12000,24.1
12,4,5,12000,20.1
13,4,5,12000,22.4
14,4,5,12000,23.3
15,4,5,12000,19.5
16,4,5,11000,2.7
17,4,5,11000,2.8
18,4,5,11000,1.5
19,4,5,11000,1.5
20,4,5,11000,2.9
21,4,5,11000,0.3
22,4,5,11000,1.1
1,5,5,11000,1.6
2,5,5,11000,1.8
3,5,5,11000,1.8
4,5,5,12000,22.1
5,5,5,12000,26.9
6,5,5,12000,27.4
7,5,5,12000,25.7
8,5,5,12000,26.4
9,5,5,12000,24.8
10,5,5,12000,25.5
11,5,5,12000,21.4
12,5,5,12000,21.0
13,5,5,12000,23.8
14,5,5,12000,24.5
15,5,5,12000,20.7
16,5,5,11000,0.8
17,5,5,11000,1.3
18,5,5,11000,2.1
19,5,5,11000,0.1
20,5,5,11000,2.0
21,5,5,11000,0.2
22,5,5,11000,2.7
1,6,5,11000,0.6
2,6,5,11000,2.5
3,6,5,11000,0.1
4,6,5,12000,23.7
5,6,5,12000,23.3
6,6,5,12000,25.0
7,6,5,12000,25.2
8,6,5,12000,20.0
9,6,5,12000,24.4
10,6,5,12000,24.1
11,6,5,12000,22.8
12,6,5,12000,20.2
13,6,5,12000,20.8
14,6,5,12000,23.8
15,6,5,11000,1.1
16,6,5,11000,1.7
17,6,5,11000,1.2
18,6,5,11000,0.4
19,6,5,11000,1.4
20,6,5,11000,3.0
21,6,5,11000,2.3
22,6,5,11000,2.2
1,7,5,11000,2.8
2,7,5,11000,1.3
3,7,5,11000,1.1
4,7,5,12000,25.9
5,7,5,12000,24.1
6,7,5,12000,25.0
7,7,5,12000,23.1
8,7,5,12000,22.1
9,7,5,12000,21.7
10,7,5,12000,23.6
11,7,5,12000,22.3
12,7,5,12000,20.6
13,7,5,12000,18.3
14,7,5,12000,25.8
15,7,5,11000,0.8
16,7,5,11000,2.2
17,7,5,11000,2.9
18,7,5,11000,0.0
19,7,5,11000,1.2
20,7,5,11000,1.5
21,7,5,11000,2.9
22,7,5,11000,2.8
1,8,5,11000,0.1
2,8,5,11000,0.4
3,8,5,11000,1.2
4,8,5,12000,26.5
5,8,5,12000,26.7
6,8,5,12000,20.7
7,8,5,12000,19.3
8,8,5,12000,22.3
9,8,5,12000,26.0
10,8,5,12000,18.9
11,8,5,12000,21.9
12,8,5,12000,21.4
13,8,5,12000,22.1
14,8,5,11000,2.8
15,8,5,11000,0.5
16,8,5,11000,0.1
17,8,5,11000,1.0
18,8,5,11000,0.8
19,8,5,11000,1.2
20,8,5,11000,0.2
21,8,5,11000,1.8
22,8,5,11000,1.3
1,9,5,11000,0.8
2,9,5,11000,0.3
3,9,5,11000,1.7
4,9,5,12000,21.7
5,9,5,12000,29.3
6,9,5,12000,27.8
7,9,5,12000,23.7
8,9,5,12000,29.5
9,9,5,12000,25.6
10,9,5,12000,25.2
11,9,5,12000,23.7
12,9,5,12000,19.8
13,9,5,12000,17.6
14,9,5,11000,0.5
15,9,5,11000,2.6
16,9,5,11000,1.5
17,9,5,11000,0.9
18,9,5,11000,1.0
19,9,5,11000,0.8
20,9,5,11000,1.9
21,9,5,11000,1.3
22,9,5,11000,1.6
1,10,5,11000,1.9
2,10,5,11000,2.6
3,10,5,11000,2.1
4,10,5,12000,27.3
5,10,5,12000,24.2
6,10,5,12000,28.4
7,10,5,12000,22.6
8,10,5,12000,19.1
9,10,5,12000,21.5
10,10,5,12000,25.5
11,10,5,12000,23.2
12,10,5,12000,20.5
13,10,5,12000,20.8
14,10,5,11000,1.1
15,10,5,11000,2.5
16,10,5,11000,1.0
17,10,5,11000,0.7
18,10,5,11000,1.8
19,10,5,11000,1.8
20,10,5,11000,3.0
21,10,5,11000,2.8
22,10,5,11000,1.3
1,11,5,11000,1.3
2,11,5,11000,2.0
3,11,5,11000,1.5
4,11,5,11000,1.8
5,11,5,11000,1.2
6,11,5,11000,2.6
7,11,5,11000,2.7
8,11,5,12000,27.3
9,11,5,12000,24.9
10,11,5,12000,19.5
11,11,5,12000,24.6
12,11,5,12000,21.6
13,11,5,11000,2.8
14,11,5,11000,0.6
15,11,5,11000,0.3
16,11,5,11000,1.5
17,11,5,11000,0.5
18,11,5,11000,0.8
19,11,5,11000,1.8
20,11,5,11000,0.4
21,11,5,11000,1.2
22,11,5,11000,1.1
1,12,5,11000,2.8
2,12,5,11000,0.2
3,12,5,11000,1.5
4,12,5,11000,1.4
5,12,5,11000,0.5
6,12,5,11000,1.0
7,12,5,12000,23.0
8,12,5,12000,26.0
9,12,5,12000,20.9
10,12,5,12000,22.4
11,12,5,12000,20.5
12,12,5,12000,23.4
13,12,5,11000,1.8
14,12,5,11000,1.5
15,12,5,11000,0.4
16,12,5,11000,2.0
17,12,5,11000,1.2
18,12,5,11000,2.6
19,12,5,11000,0.4
20,12,5,11000,1.6
21,12,5,11000,0.9
22,12,5,11000,1.9
1,1,6,11000,2.5
2,1,6,11000,1.9
3,1,6,11000,1.7
4,1,6,11000,2.8
5,1,6,11000,0.7
6,1,6,11000,3.0
7,1,6,11000,1.3
8,1,6,11000,1.9
9,1,6,11000,0.4
10,1,6,11000,0.1
11,1,6,11000,0.5
12,1,6,11000,1.6
13,1,6,11000,0.7
14,1,6,11000,2.4
15,1,6,11000,0.5
16,1,6,11000,2.0
17,1,6,12000,24.2
18,1,6,12000,18.4
19,1,6,12000,24.5
20,1,6,12000,17.8
21,1,6,12000,20.1
22,1,6,12000,18.7
1,2,6,11000,1.5
2,2,6,11000,0.9
3,2,6,11000,1.3
4,2,6,11000,2.2
5,2,6,11000,2.2
6,2,6,11000,0.6
7,2,6,11000,0.5
8,2,6,11000,0.2
9,2,6,11000,2.2
10,2,6,11000,2.5
11,2,6,11000,0.3
12,2,6,11000,0.4
13,2,6,11000,0.4
14,2,6,11000,3.0
15,2,6,11000,0.2
16,2,6,11000,1.7
17,2,6,12000,22.1
18,2,6,12000,19.6
19,2,6,12000,19.4
20,2,6,12000,17.9
21,2,6,12000,17.9
22,2,6,11000,0.4
1,3,6,11000,2.7
2,3,6,11000,1.5
3,3,6,11000,2.9
4,3,6,11000,1.8
5,3,6,11000,2.9
6,3,6,11000,2.0
7,3,6,11000,0.2
8,3,6,11000,0.0
9,3,6,11000,3.0
10,3,6,11000,2.0
11,3,6,12000,21.0
12,3,6,12000,24.0
13,3,6,11000,1.1
14,3,6,11000,2.1
15,3,6,11000,1.9
16,3,6,12000,16.8
17,3,6,12000,23.9
18,3,6,12000,21.8
19,3,6,12000,23.2
20,3,6,12000,18.6
21,3,6,12000,19.9
22,3,6,11000,1.2
1,4,6,11000,1.5
2,4,6,11000,1.7
3,4,6,11000,2.5
4,4,6,11000,1.5
5,4,6,11000,1.7
6,4,6,11000,1.6
7,4,6,11000,2.0
8,4,6,11000,1.7
9,4,6,11000,1.2
10,4,6,12000,22.6
11,4,6,12000,22.0
12,4,6,12000,27.7
13,4,6,11000,1.1
14,4,6,11000,2.1
15,4,6,11000,0.8
16,4,6,12000,23.1
17,4,6,12000,20.9
18,4,6,12000,18.6
19,4,6,12000,21.5
20,4,6,12000,22.9
21,4,6,11000,0.8
22,4,6,11000,0.7
1,5,6,11000,2.2
2,5,6,11000,1.3
3,5,6,11000,0.5
4,5,6,11000,0.3
5,5,6,11000,2.2
6,5,6,11000,2.0
7,5,6,11000,2.4
8,5,6,11000,0.2
9,5,6,11000,1.4
10,5,6,12000,20.7
11,5,6,12000,25.1
12,5,6,12000,25.4
13,5,6,11000,0.7
14,5,6,11000,0.7
15,5,6,11000,1.7
16,5,6,12000,23.7
17,5,6,12000,24.9
18,5,6,12000,21.7
19,5,6,12000,22.1
20,5,6,12000,20.1
21,5,6,11000,0.9
22,5,6,11000,2.4
1,6,6,11000,1.7
2,6,6,11000,2.4
3,6,6,11000,2.6
4,6,6,11000,2.9
5,6,6,11000,0.3
6,6,6,11000,1.2
7,6,6,11000,1.4
8,6,6,11000,0.9
9,6,6,11000,2.6
10,6,6,12000,21.5
11,6,6,12000,18.6
12,6,6,12000,26.3
13,6,6,11000,0.2
14,6,6,11000,1.3
15,6,6,12000,18.7
16,6,6,12000,18.2
17,6,6,12000,15.7
18,6,6,12000,21.3
19,6,6,12000,19.7
20,6,6,12000,22.2
21,6,6,11000,0.6
22,6,6,11000,0.6
1,7,6,11000,1.5
2,7,6,11000,2.2
3,7,6,11000,0.6
4,7,6,11000,1.5
5,7,6,11000,1.3
6,7,6,11000,2.9
7,7,6,11000,1.5
8,7,6,11000,2.4
9,7,6,12000,24.4
10,7,6,12000,28.8
11,7,6,12000,24.6
12,7,6,12000,23.0
13,7,6,11000,1.9
14,7,6,11000,1.6
15,7,6,12000,18.3
16,7,6,12000,20.8
17,7,6,12000,18.9
18,7,6,12000,23.7
19,7,6,12000,17.7
20,7,6,11000,2.1
21,7,6,11000,0.9
22,7,6,11000,2.3
1,8,6,11000,2.5
2,8,6,11000,3.0
3,8,6,11000,0.2
4,8,6,11000,1.3
5,8,6,11000,0.5
6,8,6,11000,0.5
7,8,6,11000,1.4
8,8,6,11000,2.3
9,8,6,12000,25.9
10,8,6,12000,26.6
11,8,6,12000,26.3
12,8,6,12000,26.4
13,8,6,11000,2.3
14,8,6,12000,16.7
15,8,6,12000,22.7
16,8,6,12000,25.2
17,8,6,12000,19.3
18,8,6,12000,19.8
19,8,6,12000,20.9
20,8,6,11000,2.5
21,8,6,11000,2.6
22,8,6,11000,1.2
1,9,6,11000,0.4
2,9,6,11000,2.4
3,9,6,11000,0.5
4,9,6,11000,0.4
5,9,6,11000,2.6
6,9,6,11000,0.7
7,9,6,11000,0.8
8,9,6,11000,1.2
9,9,6,12000,21.7
10,9,6,12000,23.2
11,9,6,12000,21.5
12,9,6,12000,22.4
13,9,6,11000,0.8
14,9,6,12000,23.0
15,9,6,12000,21.7
16,9,6,12000,17.8
17,9,6,12000,16.7
18,9,6,12000,17.6
19,9,6,12000,22.3
20,9,6,11000,1.9
21,9,6,11000,1.1
22,9,6,11000,2.9
1,10,6,11000,0.7
2,10,6,11000,2.9
3,10,6,11000,2.2
4,10,6,11000,2.0
5,10,6,11000,2.8
6,10,6,11000,1.3
7,10,6,11000,1.0
8,10,6,12000,24.6
9,10,6,12000,20.1
10,10,6,12000,25.1
11,10,6,12000,24.7
12,10,6,12000,19.6
13,10,6,11000,2.4
14,10,6,12000,19.9
15,10,6,12000,18.0
16,10,6,12000,24.7
17,10,6,12000,24.4
18,10,6,12000,18.5
19,10,6,11000,0.4
20,10,6,11000,1.8
21,10,6,11000,0.7
22,10,6,11000,1.1
1,11,6,11000,1.6
2,11,6,11000,0.6
3,11,6,11000,0.7
4,11,6,11000,0.2
5,11,6,11000,1.0
6,11,6,11000,2.5
7,11,6,11000,0.7
8,11,6,11000,0.8
9,11,6,11000,0.4
10,11,6,11000,1.8
11,11,6,11000,2.2
12,11,6,11000,0.6
13,11,6,12000,22.0
14,11,6,12000,22.3
15,11,6,12000,21.4
16,11,6,12000,22.2
17,11,6,12000,21.8
18,11,6,12000,20.9
19,11,6,11000,2.2
20,11,6,11000,0.6
21,11,6,11000,0.9
22,11,6,11000,0.3
1,12,6,11000,2.4
2,12,6,11000,1.1
3,12,6,11000,2.8
4,12,6,11000,2.1
5,12,6,11000,1.7
6,12,6,11000,1.4
7,12,6,11000,1.7
8,12,6,11000,1.7
9,12,6,11000,2.9
10,12,6,11000,0.7
11,12,6,11000,0.5
12,12,6,11000,3.0
13,12,6,12000,21.4
14,12,6,12000,20.8
15,12,6,12000,18.5
16,12,6,12000,21.0
17,12,6,12000,21.1
18,12,6,12000,21.5
19,12,6,11000,0.8
20,12,6,11000,1.8
21,12,6,11000,1.5
22,12,6,11000,0.5
1,1,7,11000,0.2
2,1,7,11000,0.2
3,1,7,11000,2.1
4,1,7,11000,0.7
5,1,7,11000,1.5
6,1,7,11000,1.7
7,1,7,11000,2.3
8,1,7,11000,0.5
9,1,7,11000,1.3
10,1,7,11000,2.3
11,1,7,11000,2.0
12,1,7,11000,1.4
13,1,7,11000,1.9
14,1,7,11000,2.4
15,1,7,11000,2.6
16,1,7,11000,1.6
17,1,7,11000,0.3
18,1,7,11000,0.4
19,1,7,11000,2.0
20,1,7,11000,2.0
21,1,7,11000,1.3
22,1,7,11000,2.1
1,2,7,11000,0.7
2,2,7,11000,1.2
3,2,7,11000,1.1
4,2,7,11000,2.2
5,2,7,11000,2.9
6,2,7,11000,0.8
7,2,7,11000,0.3
8,2,7,11000,1.1
9,2,7,11000,2.6
10,2,7,11000,3.0
11,2,7,11000,0.2
12,2,7,11000,1.0
13,2,7,11000,1.4
14,2,7,11000,2.7
15,2,7,11000,1.7
16,2,7,11000,1.3
17,2,7,11000,2.9
18,2,7,11000,2.2
19,2,7,11000,2.7
20,2,7,11000,2.4
21,2,7,11000,2.9
22,2,7,12000,23.7
1,3,7,11000,2.1
2,3,7,11000,2.3
3,3,7,11000,1.5
4,3,7,11000,2.0
5,3,7,11000,2.8
6,3,7,11000,2.8
7,3,7,11000,2.7
8,3,7,11000,2.0
9,3,7,11000,1.5
10,3,7,11000,1.3
11,3,7,11000,1.2
12,3,7,11000,2.9
13,3,7,11000,2.0
14,3,7,11000,2.4
15,3,7,11000,2.0
16,3,7,11000,0.3
17,3,7,11000,1.3
18,3,7,11000,1.0
19,3,7,11000,2.9
20,3,7,11000,2.1
21,3,7,11000,1.1
22,3,7,12000,14.0
1,4,7,11000,1.6
2,4,7,11000,2.1
3,4,7,11000,1.1
4,4,7,11000,1.3
5,4,7,11000,2.3
6,4,7,11000,0.6
7,4,7,11000,2.0
8,4,7,11000,2.5
9,4,7,11000,3.0
10,4,7,11000,1.6
11,4,7,11000,1.8
12,4,7,11000,3.0
13,4,7,11000,2.4
14,4,7,11000,2.6
15,4,7,11000,1.6
16,4,7,11000,0.4
17,4,7,11000,2.5
18,4,7,11000,0.3
19,4,7,11000,2.1
20,4,7,11000,0.9
21,4,7,12000,19.2
22,4,7,12000,20.6
1,5,7,11000,1.5
2,5,7,11000,1.4
3,5,7,11000,0.9
4,5,7,11000,3.0
5,5,7,11000,1.7
6,5,7,11000,2.9
7,5,7,11000,0.4
8,5,7,11000,0.1
9,5,7,11000,0.5
10,5,7,11000,1.0
11,5,7,11000,3.0
12,5,7,11000,0.4
13,5,7,11000,1.6
14,5,7,11000,2.6
15,5,7,11000,0.9
16,5,7,11000,0.9
17,5,7,11000,0.6
18,5,7,11000,0.2
19,5,7,11000,1.7
20,5,7,11000,1.7
21,5,7,12000,16.3
22,5,7,12000,20.0
1,6,7,11000,1.5
2,6,7,11000,2.1
3,6,7,11000,0.7
4,6,7,11000,0.7
5,6,7,11000,2.6
6,6,7,11000,2.1
7,6,7,11000,2.3
8,6,7,11000,1.0
9,6,7,11000,1.7
10,6,7,11000,1.1
11,6,7,11000,2.0
12,6,7,11000,2.9
13,6,7,11000,1.5
14,6,7,11000,1.4
15,6,7,11000,2.1
16,6,7,11000,1.5
17,6,7,11000,1.1
18,6,7,11000,0.1
19,6,7,11000,2.5
20,6,7,11000,1.5
21,6,7,12000,22.8
22,6,7,12000,20.6
1,7,7,11000,2.7
2,7,7,11000,2.4
3,7,7,11000,0.7
4,7,7,11000,2.3
5,7,7,11000,0.1
6,7,7,11000,1.9
7,7,7,11000,2.3
8,7,7,11000,2.2
9,7,7,11000,0.9
10,7,7,11000,1.1
11,7,7,11000,0.5
12,7,7,11000,2.7
13,7,7,11000,1.8
14,7,7,11000,2.3
15,7,7,11000,1.5
16,7,7,11000,1.3
17,7,7,11000,2.8
18,7,7,11000,2.8
19,7,7,11000,2.2
20,7,7,12000,18.1
21,7,7,12000,16.6
22,7,7,12000,15.0
1,8,7,11000,1.0
2,8,7,11000,1.0
3,8,7,11000,2.4
4,8,7,11000,2.0
5,8,7,11000,2.3
6,8,7,11000,2.1
7,8,7,11000,1.2
8,8,7,11000,0.4
9,8,7,11000,2.3
10,8,7,11000,2.6
11,8,7,11000,1.6
12,8,7,11000,1.0
13,8,7,11000,2.5
14,8,7,11000,0.6
15,8,7,11000,0.6
16,8,7,11000,1.7
17,8,7,11000,1.4
18,8,7,11000,2.3
19,8,7,11000,0.0
20,8,7,12000,21.8
21,8,7,12000,18.8
22,8,7,12000,18.7
1,9,7,11000,1.1
2,9,7,11000,1.5
3,9,7,11000,2.8
4,9,7,11000,0.6
5,9,7,11000,0.4
6,9,7,11000,2.6
7,9,7,11000,2.8
8,9,7,11000,1.5
9,9,7,11000,1.5
10,9,7,11000,2.6
11,9,7,11000,1.4
12,9,7,11000,1.4
13,9,7,11000,1.3
14,9,7,11000,0.7
15,9,7,11000,0.8
16,9,7,11000,1.1
17,9,7,11000,0.2
18,9,7,11000,1.4
19,9,7,11000,2.3
20,9,7,12000,20.0
21,9,7,12000,20.5
22,9,7,12000,18.4
1,10,7,11000,1.1
2,10,7,11000,2.6
3,10,7,11000,2.9
4,10,7,11000,0.9
5,10,7,11000,0.5
6,10,7,11000,2.5
7,10,7,11000,0.9
8,10,7,11000,2.0
9,10,7,11000,2.8
10,10,7,11000,0.8
11,10,7,11000,0.9
12,10,7,11000,1.7
13,10,7,11000,0.3
14,10,7,11000,1.5
15,10,7,11000,1.7
16,10,7,11000,1.3
17,10,7,11000,2.2
18,10,7,11000,2.0
19,10,7,12000,16.3
20,10,7,12000,17.8
21,10,7,12000,20.6
22,10,7,12000,20.5
1,11,7,11000,0.9
2,11,7,11000,0.5
3,11,7,11000,2.7
4,11,7,11000,2.6
5,11,7,11000,2.7
6,11,7,11000,1.2
7,11,7,11000,2.6
8,11,7,11000,2.8
9,11,7,11000,2.3
10,11,7,11000,2.5
11,11,7,11000,2.1
12,11,7,11000,0.0
13,11,7,11000,1.0
14,11,7,11000,0.8
15,11,7,11000,1.6
16,11,7,11000,1.7
17,11,7,11000,2.8
18,11,7,11000,0.8
19,11,7,12000,21.8
20,11,7,12000,19.8
21,11,7,12000,20.1
22,11,7,12000,17.2
1,12,7,11000,1.7
2,12,7,11000,1.9
3,12,7,11000,0.1
4,12,7,11000,1.7
5,12,7,11000,2.0
6,12,7,11000,0.8
7,12,7,11000,0.3
8,12,7,11000,1.8
9,12,7,11000,0.8
10,12,7,11000,0.5
11,12,7,11000,0.7
12,12,7,11000,1.7
13,12,7,11000,1.4
14,12,7,11000,1.2
15,12,7,11000,0.4
16,12,7,11000,0.7
17,12,7,11000,1.8
18,12,7,11000,1.2
19,12,7,12000,22.2
20,12,7,12000,24.2
21,12,7,12000,17.4
22,12,7,12000,18.6
