# Chargers on a Crowded Grid

A command that tests proposed car chargers against a year of cable loads.
