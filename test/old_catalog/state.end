
2965132373 31818 216 2 1650
