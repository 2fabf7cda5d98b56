.mat {
  --ruler: #b5ddd2;
  border-radius: inherit;
  background: linear-gradient(160deg, #1f5c58, #17474a);
  box-shadow: 0 14px 30px rgb(0 0 0 / 40%);
}

.frame { fill: none; stroke: rgb(150 210 200 / 45%); stroke-width: 0.07; }
.grid { stroke: rgb(105 165 175 / 26%); stroke-width: 0.05; }
