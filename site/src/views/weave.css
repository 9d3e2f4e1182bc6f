.weave { display: flex; flex-wrap: wrap; gap: calc(var(--stitch) * 0.9); --stitch: var(--stitch-size, 7px) }
.patch { display: grid; gap: 2px }
.patch > div { display: flex; gap: 2px }

i {
  width: var(--stitch);
  height: var(--stitch);
  border-radius: 2px;
  background: color-mix(in oklab, var(--foreground) 11%, transparent);
  transition: background 0.6s;
}

.woven { background: var(--dye) }
.cut { scale: 0.35; background: var(--muted-foreground) }
