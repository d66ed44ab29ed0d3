# A concert hall: a ring from the mixing desk to the stage and back, with a few spurs.
device master    id 10 rank 1  # A dedicated word clock.
device desk      id 21 rank 2
device stagebox  id 22 rank 2  # As good as the desk, which wins by its lower id.
device left-amp  id 31 rank 5
device right-amp id 32 rank 5
device monitors  id 40 rank 4

link master desk
link desk left-amp
link desk right-amp
link left-amp stagebox
link right-amp stagebox
link stagebox monitors

loss 5%
repeat 2%
late 1% 20s

at 10s cut desk left-amp
at 20s crash master
at 30s split stagebox monitors left-amp
at 40s heal
at 40s restart master
