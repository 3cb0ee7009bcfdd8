
3884083311 15300 25 2 6172
