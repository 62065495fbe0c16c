.track { position: absolute; inset: 0; cursor: ns-resize; touch-action: pan-x; user-select: none; }
.from-left, .from-right { cursor: ew-resize; touch-action: pan-y; }

.slide { position: absolute; display: flex; align-items: center; justify-content: flex-end; transition: inset 0.12s; }
.from-left .slide { inset: -30% calc(100% - var(--reach)) -30% -30%; }
.from-right .slide { inset: -30% -30% -30% calc(100% - var(--reach)); flex-direction: row-reverse; }
.from-top .slide { inset: -30% -30% calc(100% - var(--reach)); flex-direction: column; }
.from-bottom .slide { inset: calc(100% - var(--reach)) -30% -30%; flex-direction: column-reverse; }

.shadow { background: repeating-linear-gradient(45deg, #2b130d 0 3px, #26100b 3px 6px); box-shadow: 0 0 0 1px #8a4226; }
.raised .shadow { filter: blur(4.5cqw); }

.grip {
  padding-inline: 1em;
  border-radius: 4px;
  background: var(--safelight);
  color: #210b03;
  font-size: clamp(0.6rem, 2cqw, 0.8rem);
  font-weight: 600;
  line-height: 3.6cqw;
  white-space: nowrap;
}

.from-left .grip, .from-right .grip { writing-mode: vertical-rl; }
