# Hadrosaur, field jacket 12
H-204 "left femur" register
H-204 "left femur" apply "Paraloid B-72" in acetone
H-204 "left femur" apply epoxy
H-204 "left femur" wash with acetone  # forgets what's under the epoxy
H-204 rib-3 register
H-204 rib-3 apply shellac in ethanol
H-204 rib-3 apply "Butvar B-98" in ethanol dissolving 7
