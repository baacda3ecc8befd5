plot,ground_m,min_legs_m,max_legs_m,bags
Le Chenal,1.10,0.40,0.80,1200
Penfoul,1.90,0.40,0.90,2000
Ar Roc'h,2.70,0.40,1.00,1500
La Grève,3.60,0.50,0.50,800
