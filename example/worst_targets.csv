from_months,to_months,min_submerged_pct,ideal_submerged_pct,max_submerged_pct,max_hot_min_per_year,min_work_min_per_year,max_worst_year_hot_min,max_hot_spell_min,max_wait_days
0,11,70,78,90,800,35000,1500,240,none
12,29,65,85,95,600,15000,none,none,16.0
30,48,45,55,65,1500,80000,none,none,none
