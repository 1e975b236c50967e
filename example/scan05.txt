This stands in for scan 5.
