
4069913740 15215 28 2 5861
