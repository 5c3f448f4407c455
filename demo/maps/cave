ÿÃ˜˜Ãÿ