textarea { min-height: 7rem; max-height: 14rem }
.preview { max-height: 10rem; overflow: auto; font-size: 0.8125rem; overflow-wrap: anywhere }
