f~ÛÿB<½ÿ