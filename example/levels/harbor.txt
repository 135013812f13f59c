maps/harbor.map
textures/sky.tex
fonts/hud.fnt
models/hero.mesh
textures/hero.tex
models/ship.mesh
models/guard.mesh
textures/guard.tex
sounds/sword.wav
music/harbor.ogg
