// Makes a lighter copy of a scanned mesh, by collapsing its edges.
