Week 1, Night 1: WE HAVE YOUR SPARE REMOTE AND WE LOVE IT.
Week 1, Night 2: YOUR SPARE REMOTE IS NOT IN THE SHED.
Week 1, Night 3: SWEEP US OR WE KEEP YOUR SPARE REMOTE.
Week 1, Night 4: MAY WE KEEP YOUR SPARE REMOTE ONE MORE NIGHT?
Week 1, Night 5: THE NEW RENT IS YOUR SPARE REMOTE AND A BUN.
Week 1, Night 6: YOUR SPARE REMOTE DID NOT LOVE YOU.
Week 1, Night 7: YOUR SPARE REMOTE IS BACK AND WE ATE A BIT.
Week 2, Night 1: WE HAVE YOUR OTHER BLUE GLOVE.
Next: Week 2, Night 2
