wire,gauge,route,from,from_allowance,to,to_allowance,loops
W1,20,,J1-1,,P2-A,,
W2,16,,J1-2,,P3-A,,100+50
W3,20,J2 B1 J3,P2-B,,P3-B,60,75
W4,20,J2 J3,P2-C,,P3-C,,
