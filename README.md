# viewshed

A Stet package that computes what a raised viewpoint sees of a height grid.
