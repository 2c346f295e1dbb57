
3773050241 10192 33 2 4016
