f~ÛÿB<½ÿ<00$&+0$