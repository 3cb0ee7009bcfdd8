
2502124243 24698 48 2 5810
