<00$&+0$$&+0+&$$