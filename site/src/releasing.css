.preview-bar {
  display: flex; flex-wrap: wrap; align-items: center; gap: .5rem 1rem;
  padding: .6rem .9rem; border: 1px solid transparent; border-radius: var(--radius); background: var(--muted);
}
.previewing { border-color: var(--primary); background: color-mix(in oklab, var(--primary) 10%, var(--background)) }
label { display: flex; align-items: center; gap: .5rem; max-width: 100%; white-space: nowrap }
select { width: 16rem; min-width: 0 }
p { flex: 1 1 14rem; margin: 0 }
