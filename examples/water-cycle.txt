# The Water Cycle

The water in your glass is older than the dinosaurs. It has been moving between
sea, sky and land for billions of years, powered by energy from the
[sun | !moon | !wind]. About 97 percent of it is in the
[ocean | sea | !lakes | !soil]. When the surface warms, some of the liquid
escapes into the air in a process called
[evaporation | vaporization | !condensation | !melting]. It is now an invisible
gas known as [water vapor | vapor | !smoke | !oxygen]. Plants give off water
vapor too, through tiny pores in their leaves. This is
[transpiration | !photosynthesis | !respiration].

Warm, damp air rises through the [atmosphere | !crust | !biosphere], and gets
colder as it climbs. When it cools to the [dew point | !boiling point], the gas
turns back into tiny droplets. This change is called
[condensation | !evaporation | !freezing]. Each droplet condenses around a speck
of [dust | !metal], and billions of them together make a [cloud | !rainbow].
Clouds that touch the ground are called [fog | mist | !frost | !smog].

The droplets bump together and grow until [gravity | !magnetism | !friction]
pulls them down. Rain, snow, sleet and hail are all kinds of
[precipitation | !humidity | !pollution]. In the coldest places, snow piles up
for centuries and is pressed into a slow river of ice, or
[glacier | !iceberg | !avalanche].

Water that flows over the land into streams is [runoff | run-off | !erosion].
Some soaks into the ground instead, by [infiltration | percolation | !irrigation].
It collects in a layer of rock full of small holes, an [aquifer | !aqueduct],
which we can reach with wells. Sooner or later it finds its way back to the
coast, and the cycle begins again.
