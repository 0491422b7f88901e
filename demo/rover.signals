# The bus of a small weeding robot.

frame drive id=0x101 size=5
  signal speed   start=0  length=12 little signed   scale=0.01 min=-5  max=5   # m/s
  signal steer   start=12 length=10 little signed   scale=0.1  min=-45 max=45  # degrees
  signal enabled start=23 length=1  little unsigned scale=1    min=0   max=1
  signal gain    start=24 length=16 little signed   half       min=-8  max=8

frame battery id=0x200 size=8
  signal voltage start=7  length=12 big unsigned scale=0.02           min=0    max=60   # V
  signal current start=11 length=14 big signed   scale=0.05           min=-200 max=200  # A
  signal heat    start=39 length=8  big unsigned scale=0.5 offset=-40 min=-40  max=85   # °C
