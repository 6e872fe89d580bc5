# spareparts

Combines a limited stock of values with your operations to land as near a target as possible, and
returns the recipe as an expression.
