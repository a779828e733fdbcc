type,count
world.Player,2400000
world.Projectile,9000000
world.Item,500000
