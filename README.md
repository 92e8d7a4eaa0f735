# spectral

Spectral clustering for any items with a distance or a similarity, as a Stet package.
