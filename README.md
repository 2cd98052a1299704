# Dice Under the Bathhouse
A dice placement game for the terminal. Each die is a load of heat that travels beneath the floors of a Roman bath, losing a pip as it goes.
