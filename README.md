# deletion
A Stet package that carries owned resources through marking, cleanup and final removal.
