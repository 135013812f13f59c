maps/castle.map
fonts/hud.fnt
models/hero.mesh
textures/hero.tex
models/guard.mesh
textures/guard.tex
sounds/sword.wav
sounds/footstep.wav
music/castle.ogg
