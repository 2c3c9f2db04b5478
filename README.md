# silhouettes

A Stet package that carves a solid from an object's outlines.
