This stands in for scan 2.
