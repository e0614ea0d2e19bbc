Week 1, Night 1: WE HAVE YOUR OTHER SLIPPER.
Week 1, Night 2: YOUR OTHER SLIPPER IS NOT IN THAT DRAWER.
Week 1, Night 3: MOP US OR WE EAT YOUR OTHER SLIPPER.
Week 1, Night 4: WE LENT YOUR OTHER SLIPPER TO THE MICE AGAIN.
Week 1, Night 5: THE RENT IS YOUR OTHER SLIPPER AND A BUN.
Week 1, Night 6: YOUR OTHER SLIPPER SAID TO SAY GOODBYE.
Week 1, Night 7: YOUR OTHER SLIPPER IS BACK IN THE DRAWER.
Next: Week 2, Night 1
