canvas { display: block; width: 100%; height: auto; }
