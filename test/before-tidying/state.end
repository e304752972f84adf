
1207725021 7558 24 2 2069
