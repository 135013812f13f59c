18000 fonts/hud.fnt
420000 maps/castle.map
510000 maps/forest.map
380000 maps/harbor.map
64000 models/guard.mesh
91000 models/hero.mesh
150000 models/ship.mesh
52000 models/wolf.mesh
2600000 movies/credits.vid
900000 music/castle.ogg
850000 music/forest.ogg
880000 music/harbor.ogg
7000 sounds/footstep.wav
12000 sounds/sword.wav
130000 textures/guard.tex
260000 textures/hero.tex
520000 textures/sky.tex
110000 textures/wolf.tex
