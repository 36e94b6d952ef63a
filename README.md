# Specimen Name History

An HTTP service where curators track the changing names of insect specimens, and readers find out what a cited name meant on the date it was used.
