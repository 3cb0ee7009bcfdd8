D}v` 2д%ХO╬knVЛ╣pj≤fпЪQNи5лче
'2░