This stands in for scan 7.
