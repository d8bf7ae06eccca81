
3756324033 20938 36 2 5817
