wire,gauge,route,from,from_allowance,to,to_allowance,loops
W1,20,J1 B1 J2,J1,25,J2,32,
W2,16,J1 B1 J3,J1,25,J3,40,100+50
W3,20,J2 B1 J3,J2,32,J3,40,75
W4,20,J2 J3,J2,32,J3,40,
W5,16,J1 B2 J3,J1,25,J3,40,
