.sun { fill: var(--sun) }
.halo { fill: var(--sun); opacity: 0.16 }
.far { fill: var(--far) }
.near { fill: var(--near) }
.cloud { fill: var(--cloud); animation: drift 70s ease-in-out infinite alternate }
.star { fill: #fff7dc; animation: twinkle 3.5s ease-in-out infinite alternate }

@keyframes drift { to { translate: 170px 0 } }
@keyframes twinkle { to { opacity: 0.2 } }
