
3550428219 7161 13 2 4368
