.procession { transition: transform var(--pace) linear }
.act { fill: #ffd16624 }

.bulbs {
  fill: none;
  stroke: #fff6d6;
  stroke-width: 3.5;
  stroke-dasharray: 0 8;
}
