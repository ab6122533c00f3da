.shelf {
  position: relative;
  flex: 1;
  height: var(--shelf-height);
  background: linear-gradient(#8a5d38, #553519) bottom / 100% 5px no-repeat;
}

.tag {
  position: absolute;
  bottom: 8px;
  left: 32px;
  display: flex;
  align-items: center;
  gap: 4px;
  max-width: calc(var(--names) - 34px);
  min-height: 26px;
  padding: 0 8px;
  border-radius: 2px;
  background: #eee1c4;
  box-shadow: 0 1px 2px #000a;
  color: #33230f;
  font: 0.92rem/1.1 var(--font-heading);
}

.name { padding-block: 2px; overflow: hidden; text-overflow: ellipsis; white-space: nowrap }

.finds {
  position: absolute;
  left: var(--names);
  width: calc(100% - var(--names) - var(--margin));
  height: 100%;
  overflow: visible;
}

.count { fill: #c9c2b0; font-size: 10.5px }

@media (max-width: 720px) {
  .tag { left: 24px; max-width: calc(var(--names) - 25px); padding: 0 4px; font-size: 0.78rem }
  .count { display: none }
}
