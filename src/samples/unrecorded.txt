Species: Frog
Best category: Vulnerable (VU) under D
Plausible span: NT to CR

Assessor's figures
Population: low 200; best 900; high 1,200 (mature individuals)
Decline: low unknown; best unknown; high unknown (% of population)
Enclosing range: low unknown; best unknown; high unknown (km²)
Occupied squares: low unknown; best unknown; high unknown (of 2 × 2 km)
Locations: low unknown; best unknown; high unknown (areas)

Sightings and the figures used
Survey: not complete
Sightings: 0
Range seen: unknown
Squares seen: unknown
Range used: low unknown; best unknown; high unknown (km²)
Squares used: low unknown; best unknown; high unknown (of 2 × 2 km)

Unknowns that could change the category, most important first
Decline (unknown) could give VU to CR by itself
Population (200 to 1,200) could give NT to EN by itself
Enclosing range (unknown) could give NT to CR together with other unknowns
Occupied squares (unknown) could give NT to CR together with other unknowns
Locations (unknown) could give NT to CR together with other unknowns

Criteria met
D VU population < 1,000 (population 900)
D NT population < 1,500 (population 900)

Checksum: fd0ecf3d02366ecc
