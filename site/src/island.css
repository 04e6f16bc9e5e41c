/* The drawing has to fill its element exactly, so that the pointer's position can be scaled. */
#island {
  width: min(100cqw, 100cqh * var(--shape));
  overflow: visible;
  user-select: none;
}
