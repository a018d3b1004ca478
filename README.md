# Footsteps in the Water Glass

A terminal game: track an unseen giant by the trembling of glasses of water.
