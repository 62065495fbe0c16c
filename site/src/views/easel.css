.easel {
  padding: 4.5%;
  overflow: hidden;
  border-radius: 10px;
  background: linear-gradient(160deg, #33201a, #170e0c);
  box-shadow: inset 0 1px 0 #ff8a4c40, 0 18px 40px #000b;
}

.window { position: relative; outline: 3px solid #060303; }
