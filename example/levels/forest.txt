maps/forest.map
textures/sky.tex
fonts/hud.fnt
models/hero.mesh
textures/hero.tex
models/wolf.mesh
textures/wolf.tex
sounds/footstep.wav
music/forest.ogg
