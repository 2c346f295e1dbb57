
3766335042 9421 27 2 4371
