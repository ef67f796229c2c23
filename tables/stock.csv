list,size
sheet,0.5 mm
sheet,0.6 mm
sheet,0.8 mm
sheet,1.0 mm
sheet,1.2 mm
sheet,1.5 mm
sheet,2.0 mm
sheet,2.5 mm
sheet,3.0 mm
sheet,0.016 in
sheet,0.020 in
sheet,0.025 in
sheet,0.032 in
sheet,0.040 in
sheet,0.050 in
sheet,0.063 in
sheet,0.080 in
sheet,0.090 in
sheet,0.125 in
sheet,22 SWG
sheet,20 SWG
sheet,18 SWG
sheet,16 SWG
sheet,14 SWG
bar,1/8 in
bar,3/16 in
bar,1/4 in
bar,5/16 in
bar,3/8 in
bar,1/2 in
bar,5/8 in
bar,3/4 in
bar,1 in
bar,1 1/4 in
bar,1 3/8 in
bar,1 1/2 in
bar,2 in
bar,4 mm
bar,5 mm
bar,6 mm
bar,8 mm
bar,10 mm
bar,12 mm
bar,16 mm
bar,20 mm
bar,25 mm
bar,30 mm
bar,35 mm
bar,40 mm
bar,50 mm
drill,No. 50 drill
drill,No. 40 drill
drill,No. 30 drill
drill,No. 21 drill
drill,No. 11 drill
drill,No. 10 drill
drill,F drill
drill,1/16 in
drill,3/32 in
drill,1/8 in
drill,5/32 in
drill,3/16 in
drill,1/4 in
drill,2.0 mm
drill,2.5 mm
drill,3.0 mm
drill,3.3 mm
drill,4.0 mm
drill,4.2 mm
drill,5.0 mm
drill,6.0 mm
wire,0.020 in
wire,0.025 in
wire,0.032 in
wire,0.041 in
cable,0.5 mm^2
cable,0.75 mm^2
cable,1.0 mm^2
cable,1.5 mm^2
cable,2.5 mm^2
cable,4 mm^2
cable,6 mm^2
