# Species Risk Assessment

A full-screen terminal form for assessing a species from uncertain figures.
