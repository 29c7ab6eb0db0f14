x_um,y_um,z_um,nx,ny,nz,region,tolerance_um
500,500,0,-0,0,1,base,50
500,1500,0,-0,0,1,base,50
500,2500,0,-0,0,1,base,50
500,3500,0,-0,0,1,base,50
500,4500,0,-0,0,1,base,50
500,5500,0,-0,0,1,base,50
500,6500,0,-0,0,1,base,50
500,7500,0,-0,0,1,base,50
500,8500,0,-0,0,1,base,50
500,9500,0,-0,0,1,base,50
500,10500,0,-0,0,1,base,50
500,11500,0,-0,0,1,base,50
500,12500,0,-0,0,1,base,50
500,13500,0,-0,0,1,base,50
500,14500,0,-0,0,1,base,50
500,15500,0,-0,0,1,base,50
500,16500,0,-0,0,1,base,50
500,17500,0,-0,0,1,base,50
500,18500,0,-0,0,1,base,50
500,19500,0,-0,0,1,base,50
1500,500,0,-0,0,1,base,50
1500,1500,0,-0,0,1,base,50
1500,2500,0,-0,0,1,base,50
1500,3500,0,-0,0,1,base,50
1500,4500,0,-0,0,1,base,50
1500,5500,0,-0,0,1,base,50
1500,6500,0,-0,0,1,base,50
1500,7500,0,-0,0,1,base,50
1500,8500,0,-0,0,1,base,50
1500,9500,0,-0,0,1,base,50
1500,10500,0,-0,0,1,base,50
1500,11500,0,-0,0,1,base,50
1500,12500,0,-0,0,1,base,50
1500,13500,0,-0,0,1,base,50
1500,14500,0,-0,0,1,base,50
1500,15500,0,-0,0,1,base,50
1500,16500,0,-0,0,1,base,50
1500,17500,0,-0,0,1,base,50
1500,18500,0,-0,0,1,base,50
1500,19500,0,-0,0,1,base,50
2500,500,0,-0,0,1,base,50
2500,1500,0,-0,0,1,base,50
2500,2500,0,-0,0,1,base,50
2500,3500,0,-0,0,1,base,50
2500,4500,0,-0,0,1,base,50
2500,5500,0,-0,0,1,base,50
2500,6500,0,-0,0,1,base,50
2500,7500,0,-0,0,1,base,50
2500,8500,0,-0,0,1,base,50
2500,9500,0,-0,0,1,base,50
2500,10500,0,-0,0,1,base,50
2500,11500,0,-0,0,1,base,50
2500,12500,0,-0,0,1,base,50
2500,13500,0,-0,0,1,base,50
2500,14500,0,-0,0,1,base,50
2500,15500,0,-0,0,1,base,50
2500,16500,0,-0,0,1,base,50
2500,17500,0,-0,0,1,base,50
2500,18500,0,-0,0,1,base,50
2500,19500,0,-0,0,1,base,50
3500,500,0,-0,0,1,base,50
3500,1500,0,-0,0,1,base,50
3500,2500,0,-0,0,1,base,50
3500,3500,0,-0,0,1,base,50
3500,4500,0,-0,0,1,base,50
3500,5500,0,-0,0,1,base,50
3500,6500,0,-0,0,1,base,50
3500,7500,0,-0,0,1,base,50
3500,8500,0,-0,0,1,base,50
3500,9500,0,-0,0,1,base,50
3500,10500,0,-0,0,1,base,50
3500,11500,0,-0,0,1,base,50
3500,12500,0,-0,0,1,base,50
3500,13500,0,-0,0,1,base,50
3500,14500,0,-0,0,1,base,50
3500,15500,0,-0,0,1,base,50
3500,16500,0,-0,0,1,base,50
3500,17500,0,-0,0,1,base,50
3500,18500,0,-0,0,1,base,50
3500,19500,0,-0,0,1,base,50
4500,500,0,-0,0,1,base,50
4500,1500,0,-0,0,1,base,50
4500,2500,0,-0,0,1,base,50
4500,3500,0,-0,0,1,base,50
4500,4500,0,-0,0,1,base,50
4500,5500,0,-0,0,1,base,50
4500,6500,0,-0,0,1,base,50
4500,7500,0,-0,0,1,base,50
4500,8500,0,-0,0,1,base,50
4500,9500,0,-0,0,1,base,50
4500,10500,0,-0,0,1,base,50
4500,11500,0,-0,0,1,base,50
4500,12500,0,-0,0,1,base,50
4500,13500,0,-0,0,1,base,50
4500,14500,0,-0,0,1,base,50
4500,15500,0,-0,0,1,base,50
4500,16500,0,-0,0,1,base,50
4500,17500,0,-0,0,1,base,50
4500,18500,0,-0,0,1,base,50
4500,19500,0,-0,0,1,base,50
5500,500,0,-0,0,1,base,50
5500,1500,0,-0,0,1,base,50
5500,2500,0,-0,0,1,base,50
5500,3500,0,-0,0,1,base,50
5500,4500,0,-0,0,1,base,50
5500,5500,0,-0,0,1,base,50
5500,6500,0,-0,0,1,base,50
5500,7500,0,-0,0,1,base,50
5500,8500,0,-0,0,1,base,50
5500,9500,0,-0,0,1,base,50
5500,10500,0,-0,0,1,base,50
5500,11500,0,-0,0,1,base,50
5500,12500,0,-0,0,1,base,50
5500,13500,0,-0,0,1,base,50
5500,14500,0,-0,0,1,base,50
5500,15500,0,-0,0,1,base,50
5500,16500,0,-0,0,1,base,50
5500,17500,0,-0,0,1,base,50
5500,18500,0,-0,0,1,base,50
5500,19500,0,-0,0,1,base,50
6500,500,0,-0,0,1,base,50
6500,1500,0,-0,0,1,base,50
6500,2500,0,-0,0,1,base,50
6500,3500,0,-0,0,1,base,50
6500,4500,0,-0,0,1,base,50
6500,5500,0,-0,0,1,base,50
6500,6500,0,-0,0,1,base,50
6500,7500,0,-0,0,1,base,50
6500,8500,0,-0,0,1,base,50
6500,9500,0,-0,0,1,base,50
6500,10500,0,-0,0,1,base,50
6500,11500,0,-0,0,1,base,50
6500,12500,0,-0,0,1,base,50
6500,13500,0,-0,0,1,base,50
6500,14500,0,-0,0,1,base,50
6500,15500,0,-0,0,1,base,50
6500,16500,0,-0,0,1,base,50
6500,17500,0,-0,0,1,base,50
6500,18500,0,-0,0,1,base,50
6500,19500,0,-0,0,1,base,50
7500,500,0,-0,0,1,base,50
7500,1500,0,-0,0,1,base,50
7500,2500,0,-0,0,1,base,50
7500,3500,0,-0,0,1,base,50
7500,4500,0,-0,0,1,base,50
7500,5500,0,-0,0,1,base,50
7500,10500,0,-0,0,1,base,50
7500,11500,0,-0,0,1,base,50
7500,12500,0,-0,0,1,base,50
7500,13500,0,-0,0,1,base,50
7500,14500,0,-0,0,1,base,50
7500,15500,0,-0,0,1,base,50
7500,16500,0,-0,0,1,base,50
7500,17500,0,-0,0,1,base,50
7500,18500,0,-0,0,1,base,50
7500,19500,0,-0,0,1,base,50
8500,500,0,-0,0,1,base,50
8500,1500,0,-0,0,1,base,50
8500,2500,0,-0,0,1,base,50
8500,3500,0,-0,0,1,base,50
8500,4500,0,-0,0,1,base,50
8500,11500,0,-0,0,1,base,50
8500,12500,0,-0,0,1,base,50
8500,13500,0,-0,0,1,base,50
8500,14500,0,-0,0,1,base,50
8500,15500,0,-0,0,1,base,50
8500,16500,0,-0,0,1,base,50
8500,17500,0,-0,0,1,base,50
8500,18500,0,-0,0,1,base,50
8500,19500,0,-0,0,1,base,50
9500,500,0,-0,0,1,base,50
9500,1500,0,-0,0,1,base,50
9500,2500,0,-0,0,1,base,50
9500,3500,0,-0,0,1,base,50
9500,12500,0,-0,0,1,base,50
9500,13500,0,-0,0,1,base,50
9500,14500,0,-0,0,1,base,50
9500,15500,0,-0,0,1,base,50
9500,16500,0,-0,0,1,base,50
9500,17500,0,-0,0,1,base,50
9500,18500,0,-0,0,1,base,50
9500,19500,0,-0,0,1,base,50
10500,500,0,-0,0,1,base,50
10500,1500,0,-0,0,1,base,50
10500,2500,0,-0,0,1,base,50
10500,3500,0,-0,0,1,base,50
10500,12500,0,-0,0,1,base,50
10500,13500,0,-0,0,1,base,50
10500,14500,0,-0,0,1,base,50
10500,15500,0,-0,0,1,base,50
10500,16500,0,-0,0,1,base,50
10500,17500,0,-0,0,1,base,50
10500,18500,0,-0,0,1,base,50
10500,19500,0,-0,0,1,base,50
11500,500,0,-0,0,1,base,50
11500,1500,0,-0,0,1,base,50
11500,2500,0,-0,0,1,base,50
11500,3500,0,-0,0,1,base,50
11500,12500,0,-0,0,1,base,50
11500,13500,0,-0,0,1,base,50
11500,14500,0,-0,0,1,base,50
11500,15500,0,-0,0,1,base,50
11500,16500,0,-0,0,1,base,50
11500,17500,0,-0,0,1,base,50
11500,18500,0,-0,0,1,base,50
11500,19500,0,-0,0,1,base,50
12500,500,0,-0,0,1,base,50
12500,1500,0,-0,0,1,base,50
12500,2500,0,-0,0,1,base,50
12500,3500,0,-0,0,1,base,50
12500,12500,0,-0,0,1,base,50
12500,13500,0,-0,0,1,base,50
12500,14500,0,-0,0,1,base,50
12500,15500,0,-0,0,1,base,50
12500,16500,0,-0,0,1,base,50
12500,17500,0,-0,0,1,base,50
12500,18500,0,-0,0,1,base,50
12500,19500,0,-0,0,1,base,50
13500,500,0,-0,0,1,base,50
13500,1500,0,-0,0,1,base,50
13500,2500,0,-0,0,1,base,50
13500,3500,0,-0,0,1,base,50
13500,4500,0,-0,0,1,base,50
13500,11500,0,-0,0,1,base,50
13500,12500,0,-0,0,1,base,50
13500,13500,0,-0,0,1,base,50
13500,14500,0,-0,0,1,base,50
13500,15500,0,-0,0,1,base,50
13500,16500,0,-0,0,1,base,50
13500,17500,0,-0,0,1,base,50
13500,18500,0,-0,0,1,base,50
13500,19500,0,-0,0,1,base,50
14500,500,0,-0,0,1,base,50
14500,1500,0,-0,0,1,base,50
14500,2500,0,-0,0,1,base,50
14500,3500,0,-0,0,1,base,50
14500,4500,0,-0,0,1,base,50
14500,5500,0,-0,0,1,base,50
14500,10500,0,-0,0,1,base,50
14500,11500,0,-0,0,1,base,50
14500,12500,0,-0,0,1,base,50
14500,13500,0,-0,0,1,base,50
14500,14500,0,-0,0,1,base,50
14500,15500,0,-0,0,1,base,50
14500,16500,0,-0,0,1,base,50
14500,17500,0,-0,0,1,base,50
14500,18500,0,-0,0,1,base,50
14500,19500,0,-0,0,1,base,50
15500,500,0,-0,0,1,base,50
15500,1500,0,-0,0,1,base,50
15500,2500,0,-0,0,1,base,50
15500,3500,0,-0,0,1,base,50
15500,4500,0,-0,0,1,base,50
15500,5500,0,-0,0,1,base,50
15500,6500,0,-0,0,1,base,50
15500,7500,0,-0,0,1,base,50
15500,8500,0,-0,0,1,base,50
15500,9500,0,-0,0,1,base,50
15500,10500,0,-0,0,1,base,50
15500,11500,0,-0,0,1,base,50
15500,12500,0,-0,0,1,base,50
15500,13500,0,-0,0,1,base,50
15500,14500,0,-0,0,1,base,50
15500,15500,0,-0,0,1,base,50
15500,16500,0,-0,0,1,base,50
15500,17500,0,-0,0,1,base,50
15500,18500,0,-0,0,1,base,50
15500,19500,0,-0,0,1,base,50
16500,500,0,-0,0,1,base,50
16500,1500,0,-0,0,1,base,50
16500,2500,0,-0,0,1,base,50
16500,3500,0,-0,0,1,base,50
16500,4500,0,-0,0,1,base,50
16500,5500,0,-0,0,1,base,50
16500,6500,0,-0,0,1,base,50
16500,7500,0,-0,0,1,base,50
16500,8500,0,-0,0,1,base,50
16500,9500,0,-0,0,1,base,50
16500,10500,0,-0,0,1,base,50
16500,11500,0,-0,0,1,base,50
16500,12500,0,-0,0,1,base,50
16500,13500,0,-0,0,1,base,50
16500,14500,0,-0,0,1,base,50
16500,15500,0,-0,0,1,base,50
16500,16500,0,-0,0,1,base,50
16500,17500,0,-0,0,1,base,50
16500,18500,0,-0,0,1,base,50
16500,19500,0,-0,0,1,base,50
17500,500,0,-0,0,1,base,50
17500,1500,0,-0,0,1,base,50
17500,2500,0,-0,0,1,base,50
17500,3500,0,-0,0,1,base,50
17500,4500,0,-0,0,1,base,50
17500,5500,0,-0,0,1,base,50
17500,6500,0,-0,0,1,base,50
17500,7500,0,-0,0,1,base,50
17500,8500,0,-0,0,1,base,50
17500,9500,0,-0,0,1,base,50
17500,10500,0,-0,0,1,base,50
17500,11500,0,-0,0,1,base,50
17500,12500,0,-0,0,1,base,50
17500,13500,0,-0,0,1,base,50
17500,14500,0,-0,0,1,base,50
17500,15500,0,-0,0,1,base,50
17500,16500,0,-0,0,1,base,50
17500,17500,0,-0,0,1,base,50
17500,18500,0,-0,0,1,base,50
17500,19500,0,-0,0,1,base,50
18500,500,0,-0,0,1,base,50
18500,1500,0,-0,0,1,base,50
18500,2500,0,-0,0,1,base,50
18500,3500,0,-0,0,1,base,50
18500,4500,0,-0,0,1,base,50
18500,5500,0,-0,0,1,base,50
18500,6500,0,-0,0,1,base,50
18500,7500,0,-0,0,1,base,50
18500,8500,0,-0,0,1,base,50
18500,9500,0,-0,0,1,base,50
18500,10500,0,-0,0,1,base,50
18500,11500,0,-0,0,1,base,50
18500,12500,0,-0,0,1,base,50
18500,13500,0,-0,0,1,base,50
18500,14500,0,-0,0,1,base,50
18500,15500,0,-0,0,1,base,50
18500,16500,0,-0,0,1,base,50
18500,17500,0,-0,0,1,base,50
18500,18500,0,-0,0,1,base,50
18500,19500,0,-0,0,1,base,50
19500,500,0,-0,0,1,base,50
19500,1500,0,-0,0,1,base,50
19500,2500,0,-0,0,1,base,50
19500,3500,0,-0,0,1,base,50
19500,4500,0,-0,0,1,base,50
19500,5500,0,-0,0,1,base,50
19500,6500,0,-0,0,1,base,50
19500,7500,0,-0,0,1,base,50
19500,8500,0,-0,0,1,base,50
19500,9500,0,-0,0,1,base,50
19500,10500,0,-0,0,1,base,50
19500,11500,0,-0,0,1,base,50
19500,12500,0,-0,0,1,base,50
19500,13500,0,-0,0,1,base,50
19500,14500,0,-0,0,1,base,50
19500,15500,0,-0,0,1,base,50
19500,16500,0,-0,0,1,base,50
19500,17500,0,-0,0,1,base,50
19500,18500,0,-0,0,1,base,50
19500,19500,0,-0,0,1,base,50
20500,500,0,-0,0,1,base,50
20500,1500,0,-0,0,1,base,50
20500,2500,0,-0,0,1,base,50
20500,3500,0,-0,0,1,base,50
20500,4500,0,-0,0,1,base,50
20500,5500,0,-0,0,1,base,50
20500,6500,0,-0,0,1,base,50
20500,7500,0,-0,0,1,base,50
20500,8500,0,-0,0,1,base,50
20500,9500,0,-0,0,1,base,50
20500,10500,0,-0,0,1,base,50
20500,11500,0,-0,0,1,base,50
20500,12500,0,-0,0,1,base,50
20500,13500,0,-0,0,1,base,50
20500,14500,0,-0,0,1,base,50
20500,15500,0,-0,0,1,base,50
20500,16500,0,-0,0,1,base,50
20500,17500,0,-0,0,1,base,50
20500,18500,0,-0,0,1,base,50
20500,19500,0,-0,0,1,base,50
21500,500,0,-0,0,1,base,50
21500,1500,0,-0,0,1,base,50
21500,2500,0,-0,0,1,base,50
21500,3500,0,-0,0,1,base,50
21500,4500,0,-0,0,1,base,50
21500,5500,0,-0,0,1,base,50
21500,6500,0,-0,0,1,base,50
21500,7500,0,-0,0,1,base,50
21500,8500,0,-0,0,1,base,50
21500,9500,0,-0,0,1,base,50
21500,10500,0,-0,0,1,base,50
21500,11500,0,-0,0,1,base,50
21500,12500,0,-0,0,1,base,50
21500,13500,0,-0,0,1,base,50
21500,14500,0,-0,0,1,base,50
21500,15500,0,-0,0,1,base,50
21500,16500,0,-0,0,1,base,50
21500,17500,0,-0,0,1,base,50
21500,18500,0,-0,0,1,base,50
21500,19500,0,-0,0,1,base,50
22500,500,0,-0,0,1,base,50
22500,1500,0,-0,0,1,base,50
22500,2500,0,-0,0,1,base,50
22500,3500,0,-0,0,1,base,50
22500,4500,0,-0,0,1,base,50
22500,5500,0,-0,0,1,base,50
22500,6500,0,-0,0,1,base,50
22500,7500,0,-0,0,1,base,50
22500,8500,0,-0,0,1,base,50
22500,9500,0,-0,0,1,base,50
22500,10500,0,-0,0,1,base,50
22500,11500,0,-0,0,1,base,50
22500,12500,0,-0,0,1,base,50
22500,13500,0,-0,0,1,base,50
22500,14500,0,-0,0,1,base,50
22500,15500,0,-0,0,1,base,50
22500,16500,0,-0,0,1,base,50
22500,17500,0,-0,0,1,base,50
22500,18500,0,-0,0,1,base,50
22500,19500,0,-0,0,1,base,50
23500,500,0,-0,0,1,base,50
23500,1500,0,-0,0,1,base,50
23500,2500,0,-0,0,1,base,50
23500,3500,0,-0,0,1,base,50
23500,4500,0,-0,0,1,base,50
23500,5500,0,-0,0,1,base,50
23500,6500,0,-0,0,1,base,50
23500,7500,0,-0,0,1,base,50
23500,8500,0,-0,0,1,base,50
23500,9500,0,-0,0,1,base,50
23500,10500,0,-0,0,1,base,50
23500,11500,0,-0,0,1,base,50
23500,12500,0,-0,0,1,base,50
23500,13500,0,-0,0,1,base,50
23500,14500,0,-0,0,1,base,50
23500,15500,0,-0,0,1,base,50
23500,16500,0,-0,0,1,base,50
23500,17500,0,-0,0,1,base,50
23500,18500,0,-0,0,1,base,50
23500,19500,0,-0,0,1,base,50
24500,500,0,-0,0,1,base,50
24500,1500,0,-0,0,1,base,50
24500,2500,0,-0,0,1,base,50
24500,3500,0,-0,0,1,base,50
24500,4500,0,-0,0,1,base,50
24500,5500,0,-0,0,1,base,50
24500,6500,0,-0,0,1,base,50
24500,7500,0,-0,0,1,base,50
24500,8500,0,-0,0,1,base,50
24500,9500,0,-0,0,1,base,50
24500,10500,0,-0,0,1,base,50
24500,11500,0,-0,0,1,base,50
24500,12500,0,-0,0,1,base,50
24500,13500,0,-0,0,1,base,50
24500,14500,0,-0,0,1,base,50
24500,15500,0,-0,0,1,base,50
24500,16500,0,-0,0,1,base,50
24500,17500,0,-0,0,1,base,50
24500,18500,0,-0,0,1,base,50
24500,19500,0,-0,0,1,base,50
25500,500,0,-0,0,1,base,50
25500,1500,0,-0,0,1,base,50
25500,2500,0,-0,0,1,base,50
25500,3500,0,-0,0,1,base,50
25500,4500,0,-0,0,1,base,50
25500,5500,0,-0,0,1,base,50
25500,6500,0,-0,0,1,base,50
25500,7500,0,-0,0,1,base,50
25500,8500,0,-0,0,1,base,50
25500,9500,0,-0,0,1,base,50
25500,10500,0,-0,0,1,base,50
25500,11500,0,-0,0,1,base,50
25500,12500,0,-0,0,1,base,50
25500,13500,0,-0,0,1,base,50
25500,14500,0,-0,0,1,base,50
25500,15500,0,-0,0,1,base,50
25500,16500,0,-0,0,1,base,50
25500,17500,0,-0,0,1,base,50
25500,18500,0,-0,0,1,base,50
25500,19500,0,-0,0,1,base,50
26500,500,0,-0,0,1,base,50
26500,1500,0,-0,0,1,base,50
26500,2500,0,-0,0,1,base,50
26500,3500,0,-0,0,1,base,50
26500,4500,0,-0,0,1,base,50
26500,5500,0,-0,0,1,base,50
26500,6500,0,-0,0,1,base,50
26500,7500,0,-0,0,1,base,50
26500,8500,0,-0,0,1,base,50
26500,9500,0,-0,0,1,base,50
26500,10500,0,-0,0,1,base,50
26500,11500,0,-0,0,1,base,50
26500,12500,0,-0,0,1,base,50
26500,13500,0,-0,0,1,base,50
26500,14500,0,-0,0,1,base,50
26500,15500,0,-0,0,1,base,50
26500,16500,0,-0,0,1,base,50
26500,17500,0,-0,0,1,base,50
26500,18500,0,-0,0,1,base,50
26500,19500,0,-0,0,1,base,50
27500,500,0,-0,0,1,base,50
27500,1500,0,-0,0,1,base,50
27500,2500,0,-0,0,1,base,50
27500,3500,0,-0,0,1,base,50
27500,4500,0,-0,0,1,base,50
27500,5500,0,-0,0,1,base,50
27500,6500,0,-0,0,1,base,50
27500,7500,0,-0,0,1,base,50
27500,8500,0,-0,0,1,base,50
27500,9500,0,-0,0,1,base,50
27500,10500,0,-0,0,1,base,50
27500,11500,0,-0,0,1,base,50
27500,12500,0,-0,0,1,base,50
27500,13500,0,-0,0,1,base,50
27500,14500,0,-0,0,1,base,50
27500,15500,0,-0,0,1,base,50
27500,16500,0,-0,0,1,base,50
27500,17500,0,-0,0,1,base,50
27500,18500,0,-0,0,1,base,50
27500,19500,0,-0,0,1,base,50
28500,500,0,-0,0,1,base,50
28500,1500,0,-0,0,1,base,50
28500,2500,0,-0,0,1,base,50
28500,3500,0,-0,0,1,base,50
28500,4500,0,-0,0,1,base,50
28500,5500,0,-0,0,1,base,50
28500,6500,0,-0,0,1,base,50
28500,7500,0,-0,0,1,base,50
28500,8500,0,-0,0,1,base,50
28500,9500,0,-0,0,1,base,50
28500,10500,0,-0,0,1,base,50
28500,11500,0,-0,0,1,base,50
28500,12500,0,-0,0,1,base,50
28500,13500,0,-0,0,1,base,50
28500,14500,0,-0,0,1,base,50
28500,15500,0,-0,0,1,base,50
28500,16500,0,-0,0,1,base,50
28500,17500,0,-0,0,1,base,50
28500,18500,0,-0,0,1,base,50
28500,19500,0,-0,0,1,base,50
29500,500,0,-0,0,1,base,50
29500,1500,0,-0,0,1,base,50
29500,2500,0,-0,0,1,base,50
29500,3500,0,-0,0,1,base,50
29500,4500,0,-0,0,1,base,50
29500,5500,0,-0,0,1,base,50
29500,6500,0,-0,0,1,base,50
29500,7500,0,-0,0,1,base,50
29500,8500,0,-0,0,1,base,50
29500,9500,0,-0,0,1,base,50
29500,10500,0,-0,0,1,base,50
29500,11500,0,-0,0,1,base,50
29500,12500,0,-0,0,1,base,50
29500,13500,0,-0,0,1,base,50
29500,14500,0,-0,0,1,base,50
29500,15500,0,-0,0,1,base,50
29500,16500,0,-0,0,1,base,50
29500,17500,0,-0,0,1,base,50
29500,18500,0,-0,0,1,base,50
29500,19500,0,-0,0,1,base,50
30500,500,0,-0,0,1,base,50
30500,1500,0,-0,0,1,base,50
30500,2500,0,-0,0,1,base,50
30500,3500,0,-0,0,1,base,50
30500,4500,0,-0,0,1,base,50
30500,5500,0,-0,0,1,base,50
30500,6500,0,-0,0,1,base,50
30500,7500,0,-0,0,1,base,50
30500,8500,0,-0,0,1,base,50
30500,9500,0,-0,0,1,base,50
30500,10500,0,-0,0,1,base,50
30500,11500,0,-0,0,1,base,50
30500,12500,0,-0,0,1,base,50
30500,13500,0,-0,0,1,base,50
30500,14500,0,-0,0,1,base,50
30500,15500,0,-0,0,1,base,50
30500,16500,0,-0,0,1,base,50
30500,17500,0,-0,0,1,base,50
30500,18500,0,-0,0,1,base,50
30500,19500,0,-0,0,1,base,50
31500,500,0,-0,0,1,base,50
31500,1500,0,-0,0,1,base,50
31500,2500,0,-0,0,1,base,50
31500,3500,0,-0,0,1,base,50
31500,4500,0,-0,0,1,base,50
31500,5500,0,-0,0,1,base,50
31500,6500,0,-0,0,1,base,50
31500,7500,0,-0,0,1,base,50
31500,8500,0,-0,0,1,base,50
31500,9500,0,-0,0,1,base,50
31500,10500,0,-0,0,1,base,50
31500,11500,0,-0,0,1,base,50
31500,12500,0,-0,0,1,base,50
31500,13500,0,-0,0,1,base,50
31500,14500,0,-0,0,1,base,50
31500,15500,0,-0,0,1,base,50
31500,16500,0,-0,0,1,base,50
31500,17500,0,-0,0,1,base,50
31500,18500,0,-0,0,1,base,50
31500,19500,0,-0,0,1,base,50
32500,500,0,-0,0,1,base,50
32500,1500,0,-0,0,1,base,50
32500,2500,0,-0,0,1,base,50
32500,3500,0,-0,0,1,base,50
32500,4500,0,-0,0,1,base,50
32500,5500,0,-0,0,1,base,50
32500,6500,0,-0,0,1,base,50
32500,7500,0,-0,0,1,base,50
32500,8500,0,-0,0,1,base,50
32500,9500,0,-0,0,1,base,50
32500,10500,0,-0,0,1,base,50
32500,11500,0,-0,0,1,base,50
32500,12500,0,-0,0,1,base,50
32500,13500,0,-0,0,1,base,50
32500,14500,0,-0,0,1,base,50
32500,15500,0,-0,0,1,base,50
32500,16500,0,-0,0,1,base,50
32500,17500,0,-0,0,1,base,50
32500,18500,0,-0,0,1,base,50
32500,19500,0,-0,0,1,base,50
33500,500,0,-0,0,1,base,50
33500,1500,0,-0,0,1,base,50
33500,2500,0,-0,0,1,base,50
33500,3500,0,-0,0,1,base,50
33500,4500,0,-0,0,1,base,50
33500,5500,0,-0,0,1,base,50
33500,6500,0,-0,0,1,base,50
33500,7500,0,-0,0,1,base,50
33500,8500,0,-0,0,1,base,50
33500,9500,0,-0,0,1,base,50
33500,10500,0,-0,0,1,base,50
33500,11500,0,-0,0,1,base,50
33500,12500,0,-0,0,1,base,50
33500,13500,0,-0,0,1,base,50
33500,14500,0,-0,0,1,base,50
33500,15500,0,-0,0,1,base,50
33500,16500,0,-0,0,1,base,50
33500,17500,0,-0,0,1,base,50
33500,18500,0,-0,0,1,base,50
33500,19500,0,-0,0,1,base,50
34500,500,0,-0,0,1,base,50
34500,1500,0,-0,0,1,base,50
34500,2500,0,-0,0,1,base,50
34500,3500,0,-0,0,1,base,50
34500,4500,0,-0,0,1,base,50
34500,5500,0,-0,0,1,base,50
34500,6500,0,-0,0,1,base,50
34500,7500,0,-0,0,1,base,50
34500,8500,0,-0,0,1,base,50
34500,9500,0,-0,0,1,base,50
34500,10500,0,-0,0,1,base,50
34500,11500,0,-0,0,1,base,50
34500,12500,0,-0,0,1,base,50
34500,13500,0,-0,0,1,base,50
34500,14500,0,-0,0,1,base,50
34500,15500,0,-0,0,1,base,50
34500,16500,0,-0,0,1,base,50
34500,17500,0,-0,0,1,base,50
34500,18500,0,-0,0,1,base,50
34500,19500,0,-0,0,1,base,50
35500,500,0,-0,0,1,base,50
35500,1500,0,-0,0,1,base,50
35500,2500,0,-0,0,1,base,50
35500,3500,0,-0,0,1,base,50
35500,4500,0,-0,0,1,base,50
35500,5500,0,-0,0,1,base,50
35500,6500,0,-0,0,1,base,50
35500,7500,0,-0,0,1,base,50
35500,8500,0,-0,0,1,base,50
35500,9500,0,-0,0,1,base,50
35500,10500,0,-0,0,1,base,50
35500,11500,0,-0,0,1,base,50
35500,12500,0,-0,0,1,base,50
35500,13500,0,-0,0,1,base,50
35500,14500,0,-0,0,1,base,50
35500,15500,0,-0,0,1,base,50
35500,16500,0,-0,0,1,base,50
35500,17500,0,-0,0,1,base,50
35500,18500,0,-0,0,1,base,50
35500,19500,0,-0,0,1,base,50
