
1973113030 12414 17 2 5334
