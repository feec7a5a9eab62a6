# Braille Books by the Volume

An HTTP braille library that serves stored books as bindable volumes, and gives an interrupted
embosser exactly the sheets that it still needs.
