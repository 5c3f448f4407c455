<@CHCHLH