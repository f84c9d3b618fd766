ul { display: grid; gap: 0.15rem; margin: 0; padding: 0; list-style: none }

li button {
  display: flex;
  gap: 0.9rem;
  align-items: center;
  width: 100%;
  padding: 0.5rem 0.7rem;
  border-radius: 12px;
  text-align: start;
}

li button:hover, li button[aria-current="true"] { background: rgb(255 255 255 / 0.08) }
small { color: var(--muted-foreground) }
.about { display: grid; flex: 1; line-height: 1.3 }

/* In a wide window two columns show every world at once. style.css makes room for them. */
@media (min-width: 1000px) { ul { grid-template-columns: 1fr 1fr } }

.orb {
  flex: none;
  width: 2.4rem;
  height: 2.4rem;
  border-radius: 50%;
  background: linear-gradient(var(--lean, 190deg), var(--pole) 22%, var(--belt) 0 45%, var(--ground) 0 82%, var(--pole) 0);
  box-shadow: inset -7px -3px 9px rgb(10 13 32 / 0.6);
  --pole: #eef5fb;
  --belt: #6fbf5a;
  --ground: #e6bf85;
}

.orb-dewdrop { --ground: #3fa9d6 }
.orb-kiln { --pole: #3fa9d6; --ground: #e0905a }
.orb-candle { --belt: #c9d8e6; --ground: #4f9670 }
.orb-halo { --ground: #ffd479 }
.orb-crown { --pole: #f0a0ae; --belt: #e6bf85; --ground: #58a957 }
.orb-topple { --lean: 235deg; --pole: #3fa9d6 }
.orb-tryst { --lean: 186deg; --belt: #6fbf5a; --ground: #3fa9d6; --pole: #6fbf5a }
.orb-sash { --belt: #ffe8b0; --ground: #4f9670 }
.orb-reel { --lean: 228deg; --belt: #e6bf85; --ground: #3fa9d6 }
.orb-sandbox { --pole: #e6bf85; --belt: #e6bf85 }
