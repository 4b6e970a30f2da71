
4148542203 52040 84 2 4190
