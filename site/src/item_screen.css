hgroup { overflow-wrap: anywhere }

.loose { --tone: #e5484d }
.missing { --tone: #a855f7 }
.awaiting { --tone: var(--lamp-amber) }
.on_model { --tone: #2b9a66 }
.outside { --tone: #8b9bb0 }
.not_found { --tone: repeating-linear-gradient(135deg, #8b9bb0 0 4px, #a855f7 4px 8px) }

.bar { display: flex; gap: 2px; height: 0.875rem; overflow: hidden; border-radius: 0.5rem }
.bar span { min-width: 4px; background: var(--tone) }

.places { display: grid; grid-template-columns: repeat(auto-fit, minmax(8.5rem, 1fr)); gap: 1rem; margin: 0 }
.places div { display: block; padding-inline-start: 0.75rem; border-inline-start: 3px solid var(--tone) }
dd { margin: 0; font-size: 1.75rem; font-weight: 700 }
