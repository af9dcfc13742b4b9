# Widths are in pixels, and speeds in pixels per frame.
# A value is locked unless a ~ says how far it may bend.
fps: 24
walk: frames 24, steps 2, stride 120

# Layers go nearest first.
layer fence:  width 700,        speed 14 ~ 10%
ground path:  width 1000 ~ 5%
layer trees:  width 900 ~ 4%,   speed 5 ~ 5%
layer hills:  width 640 ~ 10%,  speed 2 ~ 25%
layer sky:    width 1920,       speed 0

cycle bird: frames 9 ~ 1
