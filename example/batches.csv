batch,age_months,bags
spat-26,6,1400
half-grown-25,18,1600
market-24,32,1300
late-spat-26,3,900
